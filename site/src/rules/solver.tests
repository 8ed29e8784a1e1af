import ./samples { sketched }

test "a sealed board needs no turns" { expect shortest_route(sketched(["", "o╶ ╷o"])) == [] }

test "the stone in the way is turned first, by the shorter way round" {
  route = shortest_route(sketched(["", "o─ ╷"])) else panic("it can be sealed")
  expect route.size == 2 and route[0] == Turn { stone: 1, way: :clockwise } and route[1].stone == 0
}

test "a board that nothing can seal has no route" {
  expect shortest_route(sketched([".o", "o─"])) is none
}
