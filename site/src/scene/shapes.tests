// These walk along the very path that's drawn, to check that the picture keeps the board's rules.
import ../helpers { distance }
import ./swing

fn numbers(text: Str) -> List<F64> { text.words().list().filter_map(word => word.to_float()) }

// Points along the shorter arc between two others, as SVG draws it.
fn arc_points(from: Point, to: Point, size: F64, is_clockwise: Bool) -> List<Point> {
  chord = distance(from, to)
  rise = (size * size - chord * chord / 4.0).sqrt() / chord * if is_clockwise { 1.0 } else { -1.0 }
  x = (from.x + to.x) / 2.0 - (to.y - from.y) * rise
  y = (from.y + to.y) / 2.0 + (to.x - from.x) * rise
  List.filled_by(21, i => {
    dx = from.x + (to.x - from.x) * F64(i) / 20.0 - x
    dy = from.y + (to.y - from.y) * F64(i) / 20.0 - y
    Point { x: x + dx * size / dx.hypot(dy), y: y + dy * size / dx.hypot(dy) }
  })
}

fn edge_points(scoops: Sides) -> List<Point> {
  parts = outline(scoops).split('A').list().map(part => numbers(part))
  var at = Point { x: parts[0][0], y: parts[0][1] }
  var points = List<Point>()
  for arc in parts[1..] {
    end = Point { x: arc[5], y: arc[6] }
    points.extend(arc_points(at, end, arc[0], arc[4] == 1.0))
    at = end
  }

  points
}

// Whether the stone reaches into the circle of a neighbor that stands at this bearing.
fn reaches(scoops: Sides, toward: F64) -> Bool {
  edge_points(scoops).any(point => distance(point, polar(spacing, toward)) < radius)
}

fn pattern(bits: Int) -> Sides {
  Sides.of(Side.all.filter(side => (bits & Int(side.bit)) != 0))
}

test "a stone stays inside its own circle, however it's turned" {
  scoops = pattern(each(0..16))
  expect edge_points(scoops).all(point => point.x.hypot(point.y) < radius + 0.02)
}

test "a stone reaches into a neighbor's circle exactly where it has no scoop" {
  scoops = pattern(each(0..16))
  for side in Side.all {
    expect reaches(scoops, bearing(side)) == not scoops.has(side)
    neighbor = center(Cell { column: i8(side.across), row: i8(side.down) })
    expect distance(neighbor, polar(spacing, bearing(side))) < 0.001
  }
}

test "a blocked stone that rattles doesn't touch the neighbor in its scoop" {
  scoops = pattern(each(0..16))
  for side in scoops.list() {
    expect not reaches(scoops, bearing(side) + swing.slack)
    expect not reaches(scoops, bearing(side) - swing.slack)
  }
}

test "even between two scoops there's a tooth, which a solid neighbor would stop" {
  expect reaches(pattern(15), notch_degrees / 2.0)
}

test "stones that meet only at their corners never touch" {
  expect distance(center(Cell { column: 0, row: 0 }), center(Cell { column: 1, row: 1 }))
    > 2.0 * radius
}
