import ./sketch

fn board(lines: [Str]) -> Board {
  sketch.read(lines.join("\n")) else panic("the stones collide")
}

test "a sketch gives each stone its cell, scoops and tunnels" {
  [first, second] = board([".o...", ".┌ ─o", "....."]).stones else panic("there are two stones")
  expect first.cell == Cell { column: 0, row: 0 } and second.cell == Cell { column: 1, row: 0 }
  expect first.scoops.list() == [:east, :south] and first.tunnels.list() == [:north]
  expect second.scoops.list() == [:east, :west] and second.tunnels.list() == [:east]
}

test "two solid rims can't share a gap" {
  expect sketch.read("\n.╴ ╶") is none
  expect sketch.read("\n.╶ ╶") is not none
}

test "a stone is blocked by each neighbor that faces it with solid rock, and by no other" {
  expect board(["", "...╵", "", ".╶ ┴ ╶", "", "...╵"]).blockers(2) == [0, 3]
}

test "a free stone turns by one notch, and a blocked one stays" {
  pair = board(["", ".╶ ╶"])
  expect pair.after(Turn { stone: 0, way: :clockwise }) == pair
  expect pair.after(Turn { stone: 1, way: :clockwise }) == board(["", ".╶ ╷"])
  expect pair.after(Turn { stone: 1, way: :counterclockwise }) == board(["", ".╶ ╵"])
  expect pair.after(Turn { stone: 2, way: :clockwise }) == pair
}

test "a board is sealed once no scoop faces a tunnel" {
  expect not board(["", "o╶ ╶o"]).is_sealed()
  expect board(["", "o╶ ╷o"]).is_sealed()
}

test "a stone with two tunnels counts each of them" {
  pair = board([".o", "o┘ ┐o"])
  expect pair.stones[0].open_tunnels() == [:north, :west] and pair.stones[1].open_tunnels() == []
  expect pair.open_tunnel_count() == 2
  expect pair.tunnels() == [(0, :north), (0, :west), (1, :east)]
}
