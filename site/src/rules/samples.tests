// Ways for tests to make boards, turns and games, with no page.
import ./atlas
import ./board { Board, Turn }
import ./game { Game }
import ./sketch

pub fn sketched(lines: [Str]) -> Board { sketch.board(lines.join("\n")) }

pub fn clockwise(stone: Int) -> Turn { Turn { stone, way: :clockwise } }

pub fn counterclockwise(stone: Int) -> Turn { Turn { stone, way: :counterclockwise } }

pub fn game_after(town: Int, turns: [Turn]) -> Game {
  var game = Game(atlas.place(town).town())
  for turn in turns { expect game.turn(turn) == :turned }
  game
}
