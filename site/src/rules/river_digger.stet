// Makes up river towns. They have to be harder than the towns of digger.stet, and its way of only
// ever climbing gets stuck too often for that, so this one sometimes keeps a change for the worse.
import random { Rng }
import ./board { Board, Rope, RopeKind, Stone }
import ./drafts { Draft, Scooping }
import ./sketch

const least_turns = 20
const most_positions = 800

// More scoops make a tunnel harder to cover, and fewer make a stone get in the way more.
const scooping = Scooping { most: 2, extra_at_tunnel: 1 }

// One change in this many ties the rope afresh.
const retie_one_in = 10

// Of the changes that leave a town easier by at most so many turns, one in this many is kept.
const most_setback = 3
const keep_setback_one_in = 6

// Together these limit how long a town can take to open.
const rough_cuts_to_try = 3
const changes_to_try = 2000

// Of the outlines with eight stones, these are the quickest to make a hard town of.
const outlines: [Str] = [
  ".##./####/.##.",
  "..#./####/###.",
  ".#../####/.###",
  "###./####/..#.",
  ".###/####/.#..",
  ".###/###./.##.",
  "###./.###/.##.",
  ".##./###./.###",
  ".##./.###/###.",
]

// The town for a seed whose tries all come to nothing. That's about one seed in 200.
const spare_picture = """
  ...o.....
  ...┤.─o..
  ..⤢....o.
  .─.┌.┘.┴.
  .........
  ...╷.┴o..
  ...o.....
  """

pub const spare = sketch.board(spare_picture)

// The same seed always gives the same board.
pub fn dig(seed: Int) -> Board {
  var rng = random.new(seed)
  for _ in 0..rough_cuts_to_try {
    stones = retied(drafts.rough_cut(outlines, edit rng), edit rng)
    if refine(stones, edit rng) is some(board) { return board }
  }

  spare
}

fn refine(stones: [Stone], edit rng: Rng) -> Board? {
  var kept = Draft { stones }
  for _ in 0..changes_to_try {
    board = Board.of(changed(kept.stones, edit rng)) else continue
    draft = drafts.judged(board, most_positions)
    if draft.takes_at_least(least_turns) { return draft.board() }
    if is_worth_keeping(draft, kept, edit rng) { kept = draft }
  }

  none
}

fn is_worth_keeping(draft: Draft, last: Draft, edit rng: Rng) -> Bool {
  if draft.is_as_hard_as(last) { return true }
  draft.is_as_hard_as(last, less_turns: most_setback) and rng.below(keep_setback_one_in) == 0
}

fn changed(take stones: List<Stone>, edit rng: Rng) -> List<Stone> {
  if rng.below(retie_one_in) == 0 { return retied(stones, edit rng) }
  drafts.changed(stones, scooping, edit rng)
}

// The stones with one rope, in place of any that they had.
fn retied(take stones: List<Stone>, edit rng: Rng) -> List<Stone> {
  var pairs = List<(Int, Int)>()
  for upper, a in stones {
    for lower, b in stones {
      if a.cell.is_at_corner_of(b.cell) and upper < lower { pairs.push((upper, lower)) }
    }
  }

  (upper, lower) = rng.choice(pairs) else panic("no two stones stand corner to corner")
  kind = RopeKind.all[rng.below(RopeKind.all.size)]
  for edit stone in stones { stone.rope = none }
  stones[upper].rope = Rope { partner: lower, kind }
  stones[lower].rope = Rope { partner: upper, kind }
  stones
}
