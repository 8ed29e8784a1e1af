import ./samples { sketched }
import ./sketch

test "a sketch gives each stone its cell, scoops and tunnels" {
  [first, second] = sketched([".o...", ".┌ ─o", "....."]).stones else panic("there are two stones")
  expect first.cell == Cell { column: 0, row: 0 } and second.cell == Cell { column: 1, row: 0 }
  expect first.scoops.list() == [:east, :south] and first.tunnels.list() == [:north]
  expect second.scoops.list() == [:east, :west] and second.tunnels.list() == [:east]
}

test "two solid rims can't share a gap" {
  expect sketch.read("\n.╴ ╶") is none
  expect sketch.read("\n.╶ ╶") is not none
}

test "a stone is blocked by each neighbor that faces it with solid rock, and by no other" {
  expect sketched(["", "...╵", "", ".╶ ┴ ╶", "", "...╵"]).blockers(2) == [0, 3]
}

test "a free stone turns by one notch, and a blocked one stays" {
  pair = sketched(["", ".╶ ╶"])
  expect pair.after(Turn { stone: 0, way: :clockwise }) == pair
  expect pair.after(Turn { stone: 1, way: :clockwise }) == sketched(["", ".╶ ╷"])
  expect pair.after(Turn { stone: 1, way: :counterclockwise }) == sketched(["", ".╶ ╵"])
  expect pair.after(Turn { stone: 2, way: :clockwise }) == pair
}

test "a board is sealed once no scoop faces a tunnel" {
  expect not sketched(["", "o╶ ╶o"]).is_sealed()
  expect sketched(["", "o╶ ╷o"]).is_sealed()
}

test "a stone with two tunnels counts each of them" {
  pair = sketched([".o", "o┘ ┐o"])
  expect pair.stones[0].open_tunnels() == [:north, :west] and pair.stones[1].open_tunnels() == []
  expect pair.open_tunnel_count() == 2
  expect pair.tunnels() == [(0, :north), (0, :west), (1, :east)]
}

test "a sketch ties each rope to both of its stones" {
  (mark, ends, kind) = each(
    ("↘", (0, 3), RopeKind.straight),
    ("↙", (1, 2), RopeKind.straight),
    ("⤡", (0, 3), RopeKind.crossed),
    ("⤢", (1, 2), RopeKind.crossed),
  )
  square = sketched(["", ".┌ ┌", "..{mark}", ".┌ ┌"])
  expect square.rope_of(ends.0) == Rope { partner: ends.1, kind }
  expect square.rope_of(ends.1) == Rope { partner: ends.0, kind }
  expect square.stones.count(stone => stone.rope is none) == 2
}

test "a rope needs a stone at each end, corner to corner, and no stone has two" {
  expect sketch.read("\n.┌ ┌\n..↘\n.┌") is none
  expect sketch.read("\n.┌ ┌ ┌\n..↘.↙\n.┌ ┌ ┌") is none
  var stones = sketched(["", ".┌ ┌", "..↘", ".┌ ┌"]).stones
  stones[3].rope = Rope { partner: 0, kind: :crossed }
  expect Board.of(stones) is none
  stones[3].rope = none
  expect Board.of(stones) is none
  stones[0].rope = Rope { partner: 1, kind: :straight }
  stones[1].rope = Rope { partner: 0, kind: :straight }
  expect Board.of(stones) is none
}

test "a straight rope turns both stones the same way, and a crossed one opposite ways" {
  straight = sketched(["", ".╵", "..↘", "...╵"])
  crossed = sketched(["", ".╵", "..⤡", "...╵"])
  (first, second) = (Turn { stone: 0, way: :clockwise }, Turn { stone: 1, way: :clockwise })
  expect straight.after(first) == sketched(["", ".╶", "..↘", "...╶"])
  expect straight.after(second) == straight.after(first)
  expect crossed.after(first) == sketched(["", ".╶", "..⤡", "...╴"])
  expect crossed.after(second) == sketched(["", ".╴", "..⤡", "...╶"])
}

test "a pair is blocked by whatever blocks either stone, and one that blocks both is named once" {
  one_end = sketched(["", ".┌ ┐", "..↘", "...┴ ╶"])
  both_ends = sketched(["", ".┌ ╵", "..↘", "...┴ ╶"])
  for stone in [0, 2] {
    expect one_end.blockers(stone) == [3] and both_ends.blockers(stone) == [1, 3]
    expect one_end.after(Turn { stone, way: :clockwise }) == one_end
  }
}
