import ../helpers { distance }
import ../rules/atlas
import ../rules/sketch

test "a tunnel under the stones goes round them to the surface" {
  layout = Layout.of(sketch.board("\n.─.╴\n.o"))
  [tunnel] = layout.tunnels else panic("there's one tunnel")
  expect tunnel.stone == 0 and tunnel.side == :south
  squares = tunnel.course.map(point => ((point.x / 80.0).round(), (point.y / 80.0).round()))
  expect squares[1..5] == [(0.0, 1.0), (-1.0, 1.0), (-1.0, 0.0), (-1.0, -1.0)]
  expect tunnel.course.last()?.y == ground_level
}

test "in every town, each tunnel climbs from its own stone to the surface and meets no other stone" {
  set_time_limit(2m)
  board =
    atlas.place(if each(false, true) { atlas.river(each(1..=30)) } else { each(1..=50) }).start
  layout = Layout.of(board)
  expect layout.tunnels.size == board.stones.sum(stone => stone.tunnels.list().size)
  for tunnel in layout.tunnels {
    for i in 1..tunnel.course.size {
      (from, to) = (tunnel.course[i - 1], tunnel.course[i])
      expect distance(from, to) < 100.0
      expect to.y < layout.rooms_top and (to.x - layout.middle).abs() < layout.width / 2.0
      for stone in board.stones {
        axle = shapes.center(stone.cell)
        expect distance(axle, to) >= shapes.spacing
      }
    }
  }
}
