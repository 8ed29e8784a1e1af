// Where a town's tunnels run, and how much rock the whole town takes up.
import ../rules/board { Board }
import ../rules/sides { Side }
import ./shapes { Point }

pub const ground_level = -140.0
const sky_height = 105.0
const rooms_height = 125.0
const narrowest = 340.0

// A tunnel's course starts at its stone's rim and ends at the surface.
pub data Tunnel { key id: Int, stone: Int, side: Side, course: List<Point> }

pub data Layout { tunnels: List<Tunnel>, middle: F64, width: F64, rooms_top: F64 }

// A square of the stones' grid, which goes on into the rock around them.
data Square { column: Int, row: Int }

fn Square.step(self, side: Side) -> Square {
  Square { column: @column + side.across, row: @row + side.down }
}

pub fn Layout.of(board: Board) -> Layout {
  // No tunnel is left out of the drawing, to keep the lamps out unseen, and none is made up.
  claim result.tunnels.map(tunnel => (tunnel.stone, tunnel.side)) == board.tunnels()

  squares = board.stones.map(stone => Square { column: stone.cell.column, row: stone.cell.row })
  corner = Square {
    column: squares.map(it => it.column).max() else 0,
    row: squares.map(it => it.row).max() else 0,
  }

  ways_up = ways_to_surface(squares, corner)
  var tunnels = List<Tunnel>()
  for (stone, side) in board.tunnels() {
    axle = shapes.center(board.stones[stone].cell)
    rim = axle.plus(shapes.polar(shapes.radius, shapes.bearing(side)))
    course = [rim] + climb(squares[stone].step(side), ways_up, corner)
    tunnels.push(Tunnel { id: tunnels.size, stone, side, course })
  }

  fit(tunnels, corner)
}

fn fit(tunnels: [Tunnel], corner: Square) -> Layout {
  claim identical(result.tunnels, tunnels)

  points = tunnels.flat_map(tunnel => tunnel.course)
  middle = F64(corner.column) * shapes.spacing / 2.0
  var reach = middle + shapes.radius
  var bottom = F64(corner.row) * shapes.spacing + shapes.radius
  for point in points {
    reach = max(reach, (point.x - middle).abs() + 14.0)
    bottom = max(bottom, point.y + 14.0)
  }

  Layout { tunnels, middle, width: max(2.0 * reach + 24.0, narrowest), rooms_top: bottom + 28.0 }
}

pub fn Layout.view_box(self) -> Text {
  top = ground_level - sky_height
  "{@middle - @width / 2.0} {top} {@width} {@rooms_top + rooms_height - top}"
}

// For each square of plain rock, the next on a shortest way to the row above the stones. Tunnels
// that meet therefore go on together.
fn ways_to_surface(stones: [Square], corner: Square) -> Map<Square, Square?> {
  var ways = Map<Square, Square?>()
  var waiting = Deque<Square>()
  for column in -1..=corner.column + 1 {
    ways[Square { column, row: -1 }] = none
    waiting.push_back(Square { column, row: -1 })
  }

  while waiting.pop_front() is some(square) {
    for side in Side.all {
      next = square.step(side)
      is_near = -1 <= next.column <= corner.column + 1 and 0 <= next.row <= corner.row + 1
      if not is_near or stones.has(next) or ways.has(next) { continue }
      ways[next] = square
      waiting.push_back(next)
    }
  }

  ways
}

fn climb(start: Square, ways_up: Map<Square, Square?>, corner: Square) -> List<Point> {
  var course: List<Point> = [bend_in(start, corner)]
  var square = start
  while ways_up.get(square) is some(some(next)) {
    course.push(bend_in(next, corner))
    square = next
  }

  course + [Point { x: bend_in(square, corner).x, y: ground_level }]
}

// Outside the stones there's room, so a tunnel keeps further off and wanders a little.
fn bend_in(square: Square, corner: Square) -> Point {
  slack = 5.0 + F64((square.column * 7 + square.row * 5).floor_mod(3)) * 5.0
  Point {
    x: F64(square.column) * shapes.spacing + slack * outward(square.column, corner.column),
    y: F64(square.row) * shapes.spacing + slack * outward(square.row, corner.row),
  }
}

fn outward(position: Int, last: Int) -> F64 {
  if position < 0 { -1.0 } else if position > last { 1.0 } else { 0.0 }
}

// Whether the wind is drawn in it.
pub fn Tunnel.is_open(self, board: Board) -> Bool {
  claim result
    == (board.stones.get(@stone) is some(stone)
      and stone.tunnels.has(@side)
      and stone.scoops.has(@side))
  claim if board.is_sealed() { not result }

  board.stones.get(@stone)?.open_tunnels().has(@side) == true
}

pub fn Tunnel.entrance(self) -> Point { @course[@course.size - 1] }

// The course as an SVG path, with its corners rounded off.
pub fn Tunnel.path(self) -> Text {
  var path = "M {@course[0].svg()}"
  for i in 1..@course.size - 1 {
    end = if i + 2 == @course.size { @course[i + 1] } else { @course[i].halfway_to(@course[i + 1]) }
    path.add(" Q {@course[i].svg()} {end.svg()}")
  }

  path
}
