// The measurements of the stones, in the units of the drawing.
import math { pi }
import ../rules/board { Cell }
import ../rules/sides { Side, Sides }

pub const radius = 50.0
pub const hub_radius = 15.0
pub const spacing = 80.0
pub const notch_degrees = 90.0

// A scoop is the neighbor's circle, with a little room to spare.
const scoop_radius = radius + 2.0

// Half of the angle that a scoop takes from the rim, by the law of cosines.
const scoop_reach = degrees(
  (
    (spacing * spacing + radius * radius - scoop_radius * scoop_radius) / (2.0 * spacing * radius)
  ).acos()
)

pub data Point { x: F64, y: F64 }

pub fn Point.svg(self) -> Text { "{@x.to_fixed(2)} {@y.to_fixed(2)}" }

pub fn Point.plus(self, other: Point) -> Point { Point { x: @x + other.x, y: @y + other.y } }

pub fn Point.halfway_to(self, other: Point) -> Point {
  Point { x: (@x + other.x) / 2.0, y: (@y + other.y) / 2.0 }
}

pub fn degrees(radians: F64) -> F64 { radians * 180.0 / pi }

// The point at this distance from the origin, at an angle measured clockwise from straight up.
pub fn polar(distance: F64, bearing: F64) -> Point {
  radians = bearing * pi / 180.0
  Point { x: distance * radians.sin(), y: -distance * radians.cos() }
}

pub fn center(cell: Cell) -> Point {
  Point { x: F64(cell.column) * spacing, y: F64(cell.row) * spacing }
}

pub fn bearing(side: Side) -> F64 { F64(Int(side)) * notch_degrees }

// The edge of a stone that's centered on the origin, as an SVG path.
pub fn outline(scoops: Sides) -> Text {
  var path = "M {polar(radius, -scoop_reach).svg()}"
  for side in Side.all {
    side_end = polar(radius, bearing(side) + scoop_reach)
    tooth_end = polar(radius, bearing(side) + notch_degrees - scoop_reach)
    path.add(if scoops.has(side) { hollow_to(side_end) } else { bulge_to(side_end) })
    path.add(bulge_to(tooth_end))
  }

  path + " Z"
}

fn bulge_to(end: Point) -> Text { " A {radius} {radius} 0 0 1 {end.svg()}" }

fn hollow_to(end: Point) -> Text { " A {scoop_radius} {scoop_radius} 0 0 0 {end.svg()}" }
