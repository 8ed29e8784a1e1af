// Finds how hard a board can be. The digger asks this hundreds of times for one town, so here a
// position is a single number, with four bits for the scoops of each stone.
import ./board { Board, Stone }
import ./sides { Side, Sides }

pub const most_stones = 8

// A town with more positions than this is loose and dull, and slow to search as well.
const most_positions = 400

// A start, and how many turns it is from being sealed.
pub data Draft { stones: List<Stone>, turns: Int }

data Reached { position: u32, turns: Int }

// Of the positions that the board can reach, one that's farthest from being sealed. It's none if
// the board can't be sealed, or has too many positions.
pub fn hardest_start(board: Board) -> Draft? {
  require board.stones.size <= most_stones

  needs = board.stones.map(stone => scoops_needed(stone, board))
  tunnels = pack(board.stones.map(stone => stone.tunnels))
  reachable = try spread_from([pack(board.stones.map(stone => stone.scoops))], needs)
  sealed = reachable.map(it => it.position).filter(position => (position & tunnels) == 0)
  farthest = try spread_from(sealed, needs)?.last()
  var stones = board.stones
  for index, edit stone in stones { stone.scoops = unpack(farthest.position, index) }
  Draft { stones, turns: farthest.turns }
}

fn bit(stone: Int, side: Side) -> u32 { u32(side.bit) << (4 * stone) }

fn pack(sets: [Sides]) -> u32 {
  var packed: u32 = 0
  for stone, sides in sets {
    for side in sides.list() { packed |= bit(stone, side) }
  }

  packed
}

fn unpack(position: u32, stone: Int) -> Sides {
  Sides.of(Side.all.filter(side => (position & bit(stone, side)) != 0))
}

// The neighbors' scoops that have to be there for the stone to turn.
fn scoops_needed(stone: Stone, board: Board) -> u32 {
  var needed: u32 = 0
  for index, other in board.stones {
    if other.cell.side_toward(stone.cell) is some(side) { needed |= bit(index, side) }
  }

  needed
}

fn turned(position: u32, stone: Int, notches: Int) -> u32 {
  scoops = (position >> (4 * stone)) & 15
  moved = ((scoops << notches) | (scoops >> (4 - notches))) & 15
  position ^ ((scoops ^ moved) << (4 * stone))
}

// Every position within reach of the sources, nearest first, unless there are too many.
fn spread_from(sources: [u32], needs: [u32]) -> List<Reached>? {
  var seen = Set.of(sources)
  var found = sources.map(position => Reached { position, turns: 0 })
  var done = 0
  while done < found.size {
    if found.size > most_positions { return none }
    (position, turns) = (found[done].position, found[done].turns + 1)
    for stone, needed in needs {
      if (position & needed) != needed { continue }
      for next in [turned(position, stone, 1), turned(position, stone, 3)] {
        if seen.add(next) { found.push(Reached { position: next, turns }) }
      }
    }

    done += 1
  }

  found
}
