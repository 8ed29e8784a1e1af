// Finds how hard a board can be. A digger asks this hundreds of times for one town, so here a
// position is a single number, with four bits for the scoops of each stone.
import ./board { Board, Stone }
import ./sides { Side, Sides }

pub const most_stones = 8

// A position to begin from, and how many turns it is from being sealed.
pub data Start { stones: List<Stone>, turns: Int }

data Reached { position: u32, turns: Int }

// A stone or a pair: the scoops that it needs in order to turn, and the bits of the stones that go
// with it and against it.
data Mover { needed: u32, along: u32, against: u32 = 0 }

// Of the positions that the board can reach, one that's farthest from being sealed. It's none if
// the board can't be sealed, or has too many positions, which makes a town loose and dull, and slow
// to search as well.
pub fn hardest_start(board: Board, most_positions: Int) -> Start? {
  require board.stones.size <= most_stones

  movers = movers_on(board)
  tunnels = pack(board.stones.map(stone => stone.tunnels))
  reachable =
    try spread_from([pack(board.stones.map(stone => stone.scoops))], movers, most_positions)
  sealed = reachable.map(it => it.position).filter(position => (position & tunnels) == 0)
  farthest = try spread_from(sealed, movers, most_positions)?.last()
  var stones = board.stones
  for index, edit stone in stones { stone.scoops = unpack(farthest.position, index) }
  Start { stones, turns: farthest.turns }
}

fn bit(stone: Int, side: Side) -> u32 { u32(side.bit) << (4 * stone) }

fn pack(sets: [Sides]) -> u32 {
  var packed: u32 = 0
  for stone, sides in sets {
    for side in sides.list() { packed |= bit(stone, side) }
  }

  packed
}

fn unpack(position: u32, stone: Int) -> Sides {
  Sides.of(Side.all.filter(side => (position & bit(stone, side)) != 0))
}

// The neighbors' scoops that have to be there for the stone to turn.
fn scoops_needed(stone: Stone, board: Board) -> u32 {
  var needed: u32 = 0
  for index, other in board.stones {
    if other.cell.side_toward(stone.cell) is some(side) { needed |= bit(index, side) }
  }

  needed
}

// A pair is listed once, for the first of its stones.
fn movers_on(board: Board) -> List<Mover> {
  var movers = List<Mover>()
  for index, stone in board.stones {
    var mover = Mover { needed: scoops_needed(stone, board), along: bits_of(index) }
    if stone.rope is some(rope) {
      if rope.partner < index { continue }
      mover.needed |= scoops_needed(board.stones[rope.partner], board)
      match rope.kind {
        :straight => mover.along |= bits_of(rope.partner)
        :crossed => mover.against = bits_of(rope.partner)
      }
    }

    movers.push(mover)
  }

  movers
}

fn bits_of(stone: Int) -> u32 { u32(15) << (4 * stone) }

// Every position within reach of the sources, nearest first, unless there are too many.
fn spread_from(sources: [u32], movers: [Mover], most_positions: Int) -> List<Reached>? {
  var seen = Set.of(sources)
  var found = sources.map(position => Reached { position, turns: 0 })
  var done = 0
  while done < found.size {
    if found.size > most_positions { return none }
    (position, turns) = (found[done].position, found[done].turns + 1)

    // Every stone is turned both ways at once, and each mover picks its own stones from those.
    forward = ((position & 0x7777_7777) << 1) | ((position & 0x8888_8888) >> 3)
    back = ((position & 0xeeee_eeee) >> 1) | ((position & 0x1111_1111) << 3)
    for mover in movers {
      if (~position & mover.needed) != 0 { continue }
      still = position & ~(mover.along | mover.against)
      clockwise = still | (forward & mover.along) | (back & mover.against)
      counterclockwise = still | (back & mover.along) | (forward & mover.against)
      if seen.add(clockwise) { found.push(Reached { position: clockwise, turns }) }
      if seen.add(counterclockwise) { found.push(Reached { position: counterclockwise, turns }) }
    }

    done += 1
  }

  found
}
