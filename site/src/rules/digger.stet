// Makes up towns. It recuts one stone or moves one tunnel at a time, and keeps each change that
// leaves the town at least as hard. It only proposes a board, and `Town.of` has the last word.
import random { Rng }
import ./board { Board, Stone }
import ./sides { Side, Sides }
import ./sketch
import ./survey { Draft }

const changes_to_try = 1500
const least_turns = 12
const tunnel_count = 5

// No outline has a closed yard in it, so a tunnel can reach any side that has no neighbor.
const outlines: [Str] = [
  "###/###",
  "##/##/##",
  ".##/###/##.",
  "##./###/.##",
  ".#./###/###",
  "###/###/.#.",
  "###./.###",
  "####/.##.",
  ".##./####",
  "####/###.",
  "#.#/###/.##",
]

// The same seed always gives the same board.
pub fn dig(seed: Int) -> Board {
  var rng = random.new(seed)
  loop {
    draft = refine(rough_cut(outlines, edit rng), edit rng)
    if draft.turns >= least_turns {
      return Board.of(draft.stones) else panic("the stones collide")
    }
  }
}

fn refine(stones: [Stone], edit rng: Rng) -> Draft {
  var best = Draft { stones, turns: 0 }
  for _ in 0..changes_to_try {
    changed = Board.of(change(best.stones, edit rng)) else continue

    // Until there's a town that can be sealed, any change that fits is kept.
    draft = survey.hardest_start(changed) else Draft { stones: changed.stones, turns: 0 }
    if draft.turns >= best.turns { best = draft }
  }

  best
}

// Stones always fit together if each has scoops to the east and south.
pub fn rough_cut(choices: [Str], edit rng: Rng) -> List<Stone> {
  rows = choices[rng.below(choices.size)].split('/').list()
  picture = rows.map(row => "\n" + row.replace(".", "..").replace("#", ".┌")).join("\n")
  var stones = sketch.board(picture).stones
  for _ in 0..tunnel_count { add_tunnel(edit stones, edit rng) }
  stones
}

fn change(take stones: List<Stone>, edit rng: Rng) -> List<Stone> {
  index = rng.below(stones.size)
  if not stones[index].tunnels.list().is_empty() and rng.chance(0.4) {
    move_tunnel(edit stones, index, edit rng)
  } else {
    count = rng.between(1, 3)
    stones[index].scoops = Sides.of(rng.sample(Side.all, count))
  }

  stones
}

pub fn move_tunnel(edit stones: [Stone], from: Int, edit rng: Rng) {
  stones[from].tunnels = Sides.of(stones[from].tunnels.list()[1..])
  add_tunnel(edit stones, edit rng)
}

fn add_tunnel(edit stones: [Stone], edit rng: Rng) {
  var sites = List<(Int, Side)>()
  for index, stone in stones {
    for side in Side.all {
      has_neighbor = stones.any(other => stone.cell.side_toward(other.cell) == side)
      if not has_neighbor and not stone.tunnels.has(side) { sites.push((index, side)) }
    }
  }

  (index, side) = rng.choice(sites) else return
  stones[index].tunnels = Sides.of(stones[index].tunnels.list() + [side])
}
