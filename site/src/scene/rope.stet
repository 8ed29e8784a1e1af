// The ropes. Each goes round two hubs like a belt, with its strands side by side or in an X.
import ../rules/board { Board, RopeKind }
import ./shapes { Point }

const loop_radius = shapes.hub_radius + 2.5

// How far each strand starts from the line between the axles. The scoops come close to that line
// halfway along, so only strands that cross there have room to start wide.
table spread(kind: RopeKind) -> F64 {
  :straight => 5.5
  :crossed  => 16.0
}

pub view Ropes(board: Board) {
  for index, stone in board.stones key index {
    if stone.rope is not some(rope) or rope.partner < index { continue }
    (from, to) = (shapes.center(stone.cell), shapes.center(board.stones[rope.partner].cell))
    path = course(from, to, rope.kind)

    <g class="rope rope-{rope.kind.name}">
      <path class="shade" d={path}/>
      <path class="hemp" d={path}/>
      <path class="twist" d={path}/>
    </g>
  }
}

// The rope between two axles, as an SVG path.
fn course(from: Point, to: Point, kind: RopeKind) -> Text {
  offset = spread(kind)
  far_offset = if kind == :straight { offset } else { -offset }
  "M {round_hub(from, to, offset)} L {round_hub(to, from, far_offset)} Z"
}

// From one strand to the other, the long way round the hub.
fn round_hub(axle: Point, toward: Point, offset: F64) -> Text {
  (start, end) = (on_loop(axle, toward, offset), on_loop(axle, toward, -offset))
  "{start.svg()} A {loop_radius} {loop_radius} 0 1 {if offset > 0.0 { 1 } else { 0 }} {end.svg()}"
}

// The point on a hub's loop that's this far to the right of the line toward the other axle.
fn on_loop(axle: Point, toward: Point, offset: F64) -> Point {
  bearing = (toward.x - axle.x).atan2(axle.y - toward.y) + (offset / loop_radius).asin()
  axle.plus(shapes.polar(loop_radius, shapes.degrees(bearing)))
}
