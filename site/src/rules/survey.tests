import ./places
import ./sketch
import ./solver

fn expect_agreement(start: Board) {
  found = hardest_start(start, 400) else panic("it has few positions")
  hardest = Board.of(found.stones) else panic("the survey's stones don't fit together")
  expect solver.shortest_route(hardest)?.size == found.turns
  expect found.turns >= (solver.shortest_route(start)?.size else 0) > 0
}

test "the survey agrees with the proved solver" { expect_agreement(places.named[each(0..9)].start) }

test "the survey agrees with the proved solver where stones are roped" {
  rope = each("↘", "↙", "⤡", "⤢")
  expect_agreement(sketch.board("\no─.┘.┘o\n..{rope}\n.┴.┘\n...o"))
}
