import ./places
import ./sketch
import ./solver

test "the survey agrees with the proved solver" {
  start = places.named[each(0..9)].start
  draft = hardest_start(start) else panic("it has few positions")
  hardest = Board.of(draft.stones) else panic("the stones collide")
  expect solver.shortest_route(hardest)?.size == draft.turns
  expect draft.turns >= (solver.shortest_route(start)?.size else 0)
}

test "the survey agrees with the proved solver where stones are roped" {
  rope = each("↘", "↙", "⤡", "⤢")
  start = sketch.read("\no─.┘.┘o\n..{rope}\n.┴.┘\n...o") else panic("the stones collide")
  draft = hardest_start(start) else panic("it has few positions")
  hardest = Board.of(draft.stones) else panic("the stones collide")
  expect solver.shortest_route(hardest)?.size == draft.turns
  expect draft.turns >= (solver.shortest_route(start)?.size else 0) > 0
}
