// Makes up towns. It recuts one stone or moves one tunnel at a time, and keeps each change that
// leaves the town at least as hard. It only proposes a board, and `Town.of` has the last word.
import random { Rng }
import ./board { Board, Stone }
import ./drafts { Draft, Scooping }

const changes_to_try = 1500
const least_turns = 12
const most_positions = 400
const scooping = Scooping { most: 3, extra_at_tunnel: 0 }

// No outline has a closed yard in it, so a tunnel can reach any side that has no neighbor.
const outlines: [Str] = [
  "###/###",
  "##/##/##",
  ".##/###/##.",
  "##./###/.##",
  ".#./###/###",
  "###/###/.#.",
  "###./.###",
  "####/.##.",
  ".##./####",
  "####/###.",
  "#.#/###/.##",
]

// The same seed always gives the same board.
pub fn dig(seed: Int) -> Board {
  var rng = random.new(seed)
  loop {
    draft = refine(drafts.rough_cut(outlines, edit rng), edit rng)
    if draft.takes_at_least(least_turns) { return draft.board() }
  }
}

fn refine(stones: [Stone], edit rng: Rng) -> Draft {
  var best = Draft { stones }
  for _ in 0..changes_to_try {
    board = Board.of(drafts.changed(best.stones, scooping, edit rng)) else continue
    draft = drafts.judged(board, most_positions)
    if draft.is_as_hard_as(best) { best = draft }
  }

  best
}
