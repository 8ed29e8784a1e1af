// What the two diggers share: cutting a draft of a town, changing it at random, and judging it.
//
// Links and saves know a dug town only by its number. So here and in the diggers, each random
// number has to be drawn just as it always was, and in the same order.
import random { Rng }
import ./board { Board, Stone }
import ./sides { Side, Sides }
import ./sketch
import ./survey
import ./town

pub const tunnel_count = 5

// The chance that a change to a stone that has a tunnel moves that tunnel.
const chance_of_move = 0.4

// Stones that fit together, and the fewest turns that seal them. That's none if they make no town.
pub data Draft { stones: List<Stone>, turns: Int? = none }

// A stone that's recut gets from one scoop to `most`, and so many extra if it has a tunnel.
pub data Scooping { most: Int, extra_at_tunnel: Int }

// The board's stones, turned to the start that's farthest from being sealed.
pub fn judged(board: Board, most_positions: Int) -> Draft {
  start = survey.hardest_start(board, most_positions) else return Draft { stones: board.stones }
  if not town.gives_pairs_work(start.stones) { return Draft { stones: board.stones } }

  // Stones that are sealed however they turn make no town either.
  Draft { stones: start.stones, turns: if start.turns > 0 { start.turns } else { none } }
}

pub fn Draft.takes_at_least(self, least: Int) -> Bool { @turns is some(turns) and turns >= least }

// Until there's a town, any draft is as hard as the last.
pub fn Draft.is_as_hard_as(self, last: Draft, less_turns: Int = 0) -> Bool {
  turns = last.turns else return true
  @takes_at_least(turns - less_turns)
}

pub fn Draft.board(self) -> Board {
  Board.of(@stones) else panic("a draft's stones fit together")
}

// Stones in one of the outlines. They always fit together if each has scoops to the east and south.
pub fn rough_cut(outlines: [Str], edit rng: Rng) -> List<Stone> {
  rows = outlines[rng.below(outlines.size)].split('/').list()
  picture = rows.map(row => "\n" + row.replace(".", "..").replace("#", ".┌")).join("\n")
  var stones = sketch.board(picture).stones
  for _ in 0..tunnel_count { add_tunnel(edit stones, edit rng) }
  stones
}

// Recuts one stone, or moves one tunnel. The stones may no longer fit together.
pub fn changed(take stones: List<Stone>, scooping: Scooping, edit rng: Rng) -> List<Stone> {
  index = rng.below(stones.size)
  has_tunnel = not stones[index].tunnels.list().is_empty()
  if has_tunnel and rng.chance(chance_of_move) {
    stones[index].tunnels = Sides.of(stones[index].tunnels.list()[1..])
    add_tunnel(edit stones, edit rng)
  } else {
    count = rng.between(1, scooping.most) + if has_tunnel { scooping.extra_at_tunnel } else { 0 }
    stones[index].scoops = Sides.of(rng.sample(Side.all, count))
  }

  stones
}

fn add_tunnel(edit stones: [Stone], edit rng: Rng) {
  var sites = List<(Int, Side)>()
  for index, stone in stones {
    for side in Side.all {
      has_neighbor = stones.any(other => stone.cell.side_toward(other.cell) == side)
      if not has_neighbor and not stone.tunnels.has(side) { sites.push((index, side)) }
    }
  }

  (index, side) = rng.choice(sites) else return
  stones[index].tunnels = Sides.of(stones[index].tunnels.list() + [side])
}
