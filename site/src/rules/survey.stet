// Finds how hard a board can be. The digger asks this hundreds of times for one town, so here a
// position is a single number, with four bits for the scoops of each stone.
import ./board { Board, Stone }
import ./sides { Side, Sides, Way }

pub const most_stones = 8

// A start, and how many turns it is from being sealed.
pub data Draft { stones: List<Stone>, turns: Int }

data Reached { position: u32, turns: Int }

// A turn of a stone or a pair: the scoops that it needs, and the stones that go each way.
data Move { needed: u32 = 0, clockwise: u32 = 0, counterclockwise: u32 = 0 }

// Of the positions that the board can reach, one that's farthest from being sealed. It's none if
// the board can't be sealed, or has too many positions, which makes a town loose and dull, and slow
// to search as well.
pub fn hardest_start(board: Board, most_positions: Int = 400) -> Draft? {
  require board.stones.size <= most_stones

  moves = moves_on(board)
  tunnels = pack(board.stones.map(stone => stone.tunnels))
  reachable =
    try spread_from([pack(board.stones.map(stone => stone.scoops))], moves, most_positions)
  sealed = reachable.map(it => it.position).filter(position => (position & tunnels) == 0)
  farthest = try spread_from(sealed, moves, most_positions)?.last()
  var stones = board.stones
  for index, edit stone in stones { stone.scoops = unpack(farthest.position, index) }
  Draft { stones, turns: farthest.turns }
}

fn bit(stone: Int, side: Side) -> u32 { u32(side.bit) << (4 * stone) }

fn pack(sets: [Sides]) -> u32 {
  var packed: u32 = 0
  for stone, sides in sets {
    for side in sides.list() { packed |= bit(stone, side) }
  }

  packed
}

fn unpack(position: u32, stone: Int) -> Sides {
  Sides.of(Side.all.filter(side => (position & bit(stone, side)) != 0))
}

// The neighbors' scoops that have to be there for the stone to turn.
fn scoops_needed(stone: Stone, board: Board) -> u32 {
  var needed: u32 = 0
  for index, other in board.stones {
    if other.cell.side_toward(stone.cell) is some(side) { needed |= bit(index, side) }
  }

  needed
}

// A pair's turns are listed only for the first of its stones.
fn moves_on(board: Board) -> List<Move> {
  var moves = List<Move>()
  for index, stone in board.stones {
    if stone.rope is some(rope) and rope.partner < index { continue }
    for way in Way.all {
      var move = Move {}
      move.add(board, index, way)
      if stone.rope is some(rope) { move.add(board, rope.partner, rope.kind.carry(way)) }
      moves.push(move)
    }
  }

  moves
}

fn Move.add(edit self, board: Board, stone: Int, way: Way) {
  @needed |= scoops_needed(board.stones[stone], board)
  scoops = u32(15) << (4 * stone)
  if way == :clockwise { @clockwise |= scoops } else { @counterclockwise |= scoops }
}

// Turns every stone both ways, and picks from those the ones that the move turns.
fn Move.applied_to(self, position: u32) -> u32 {
  forward = ((position & 0x7777_7777) << 1) | ((position & 0x8888_8888) >> 3)
  back = ((position & 0xeeee_eeee) >> 1) | ((position & 0x1111_1111) << 3)
  still = position & ~(@clockwise | @counterclockwise)
  still | (forward & @clockwise) | (back & @counterclockwise)
}

// Every position within reach of the sources, nearest first, unless there are too many.
fn spread_from(sources: [u32], moves: [Move], most_positions: Int) -> List<Reached>? {
  var seen = Set.of(sources)
  var found = sources.map(position => Reached { position, turns: 0 })
  var done = 0
  while done < found.size {
    if found.size > most_positions { return none }
    (position, turns) = (found[done].position, found[done].turns + 1)
    for move in moves {
      if (position & move.needed) != move.needed { continue }
      next = move.applied_to(position)
      if seen.add(next) { found.push(Reached { position: next, turns }) }
    }

    done += 1
  }

  found
}
