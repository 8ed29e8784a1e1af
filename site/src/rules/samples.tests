// Ways for tests to make boards, turns and games, with no page.
import ./atlas
import ./board { Board, Turn }
import ./game { Game }
import ./sketch

pub fn sketched(lines: [Str]) -> Board { sketch.board(lines.join("\n")) }

pub fn clockwise(stone: Int) -> Turn { Turn { stone, way: :clockwise } }

pub fn counterclockwise(stone: Int) -> Turn { Turn { stone, way: :counterclockwise } }

pub fn game_after(town: Int, turns: [Turn]) -> Game {
  var game = Game(atlas.place(town).town())
  for turn in turns { expect game.turn(turn) == :turned }
  game
}

// Saved turns know a stone only by its number, so even mirroring a town would spoil them.
pub fn checksum_of(boards: [Board]) -> Int {
  var checksum = 0
  for board in boards {
    for stone in board.stones {
      for sides in [stone.scoops, stone.tunnels] {
        checksum = (checksum * 31 + sides.list().sum(side => Int(side.bit))) % 1_000_000_007
      }

      checksum = (checksum * 31 + Int(stone.cell.column) * 8 + stone.cell.row) % 1_000_000_007
      if stone.rope is some(rope) { checksum += 2 * rope.partner + Int(rope.kind) }
    }
  }

  checksum
}
