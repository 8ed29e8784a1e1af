import ./places
import ./solver

test "the survey agrees with the proved solver" {
  start = places.named[each(0..9)].start
  draft = hardest_start(start) else panic("it has few positions")
  hardest = Board.of(draft.stones) else panic("the stones collide")
  expect solver.shortest_route(hardest)?.size == draft.turns
  expect draft.turns >= (solver.shortest_route(start)?.size else 0)
}
