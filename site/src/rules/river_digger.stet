// Makes up river towns. They have to be harder than the towns of digger.stet, and its way of only
// ever climbing gets stuck too often for that, so this one sometimes keeps a change for the worse.
import random { Rng }
import ./board { Board, Rope, RopeKind, Stone }
import ./digger
import ./sides { Side, Sides }
import ./sketch
import ./survey { Draft }
import ./town

const least_turns = 20
const most_positions = 800

// Together these limit how long a town can take to open.
const rough_cuts_to_try = 3
const changes_to_try = 2000

// Of the outlines with eight stones, these are the quickest to make a hard town of.
const outlines: [Str] = [
  ".##./####/.##.",
  "..#./####/###.",
  ".#../####/.###",
  "###./####/..#.",
  ".###/####/.#..",
  ".###/###./.##.",
  "###./.###/.##.",
  ".##./###./.###",
  ".##./.###/###.",
]

// The town for a seed whose tries all come to nothing. That's about one seed in 200.
const spare_picture = """
  ...o.....
  ...┤.─o..
  ..⤢....o.
  .─.┌.┘.┴.
  .........
  ...╷.┴o..
  ...o.....
  """

pub const spare = sketch.board(spare_picture)

// The same seed always gives the same board.
pub fn dig(seed: Int) -> Board {
  var rng = random.new(seed)
  for _ in 0..rough_cuts_to_try {
    stones = retied(digger.rough_cut(outlines, edit rng), edit rng)
    if refine(stones, edit rng) is some(board) { return board }
  }

  spare
}

fn refine(stones: [Stone], edit rng: Rng) -> Board? {
  var kept = Draft { stones, turns: 0 }
  for _ in 0..changes_to_try {
    draft = judged(Board.of(change(kept.stones, edit rng)) else continue)
    if draft.turns >= least_turns { return Board.of(draft.stones) }
    setback = kept.turns - draft.turns
    if setback <= 0 or (draft.turns > 0 and setback <= 3 and rng.below(6) == 0) { kept = draft }
  }

  none
}

// A board that would make no town counts as taking no turns.
fn judged(board: Board) -> Draft {
  if survey.hardest_start(board, most_positions: most_positions) is some(draft)
      and town.gives_pairs_work(draft.stones) {
    return draft
  }

  Draft { stones: board.stones, turns: 0 }
}

fn change(take stones: List<Stone>, edit rng: Rng) -> List<Stone> {
  if rng.below(10) == 0 { return retied(stones, edit rng) }
  index = rng.below(stones.size)
  has_tunnel = not stones[index].tunnels.list().is_empty()
  if has_tunnel and rng.chance(0.4) {
    digger.move_tunnel(edit stones, index, edit rng)
  } else {
    // More scoops make a tunnel harder to cover, and fewer make a stone get in the way more.
    count = rng.between(1, 2) + if has_tunnel { 1 } else { 0 }
    stones[index].scoops = Sides.of(rng.sample(Side.all, count))
  }

  stones
}

// The stones with one rope, in place of any that they had.
fn retied(take stones: List<Stone>, edit rng: Rng) -> List<Stone> {
  var pairs = List<(Int, Int)>()
  for upper, a in stones {
    for lower, b in stones {
      if a.cell.is_at_corner_of(b.cell) and upper < lower { pairs.push((upper, lower)) }
    }
  }

  (upper, lower) = rng.choice(pairs) else panic("no two stones stand corner to corner")
  kind = RopeKind.all[rng.below(RopeKind.all.size)]
  for edit stone in stones { stone.rope = none }
  stones[upper].rope = Rope { partner: lower, kind }
  stones[lower].rope = Rope { partner: upper, kind }
  stones
}
