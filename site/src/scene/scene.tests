// What the player sees, judged from screenshots. These need `stet test --scripts`.
import test_tabs { BrowserTab, css }
import ../helpers { distance, drag_round, make_turns, spelled }
import ../pictures { Color, Screenshots, Sight, look, look_at_stones, open_for_pictures, within }
import ../rules/atlas
import ../rules/board { Board, Stone }
import ./shapes { Point }

with test_tabs, Screenshots = process("../../host/read_screenshot.py")

// The color of each room's wall, beside its lamp.
fn walls(tab: BrowserTab, name: Str) -> List<Color> {
  picture = look(tab, name)
  tab.bounding_boxes(css(".vault")).map(room => picture.at(within(room, 0.65, 0.3)))
}

test "the rooms are dark until the last tunnel is covered, and only then are all lit" {
  set_time_limit(2m)
  is_still = each(false, true)
  tab = open_for_pictures(2, is_still: is_still)
  tab.resize(1500, 600)
  make_turns(tab, "A< B> B>")
  expect walls(tab, "nearly-{is_still}").count(wall => wall.is_dark()) == 7
  make_turns(tab, "C>")
  expect walls(tab, "lit-{is_still}").count(wall => wall.is_lamplight()) == 7
  tab.click("Undo")
  expect walls(tab, "undone-{is_still}").count(wall => wall.is_dark()) == 7
}

test "the panel shows a flame for each lamp that's earned" {
  set_time_limit(2m)
  tab = open_for_pictures(1)
  make_turns(tab, "B< B< B< A>")
  picture = look(tab, "score")
  flames = tab.bounding_boxes(css(".lamps svg")).map(lamp => picture.at(within(lamp, 0.5, 0.4)))
  expect flames.map(flame => flame.is_lamplight()) == [true, true, false]
}

// How far a point is inside a stone's rim, and how far it is from the circle of any neighbor that
// the stone has a scoop for. The point is measured from the axle.
fn depths(stone: Stone, angle: F64, point: Point) -> (F64, F64) {
  neighbors =
    stone.scoops.list().map(side => shapes.polar(shapes.spacing, shapes.bearing(side) + angle))
  nearest = neighbors.map(neighbor => distance(point, neighbor)).min() else panic("it has no scoop")
  (shapes.radius - point.x.hypot(point.y), nearest - shapes.radius)
}

// The pixels round the stones that are stone where the rules leave no room for it, or something
// else where a stone should be. It leaves out the hubs, the scoops' painted lips and blurred edges.
fn stray_pixels(sight: Sight, board: Board, turned: [F64]) -> List<Point> {
  var strays = List<Point>()
  for axle in sight.axles {
    for reach in 16..60 {
      for bearing in 0..360 by 5 {
        pixel = axle.plus(shapes.polar(F64(reach) * sight.scale, F64(bearing)))
        inside = List.filled_by(
          turned.size,
          i => depths(board.stones[i], turned[i], sight.from_axle(i, pixel)),
        )
        is_stray = if sight.picture.at(pixel).is_stone() {
          inside.all(((rim, scoop)) => min(rim, scoop) < -0.7)
        } else {
          inside.any(((rim, scoop)) => rim > 2.0 and scoop > 8.0)
        }

        if is_stray { strays.push(pixel) }
      }
    }
  }

  strays
}

// Plays the first turns of a town's solution, and returns the board that should then be showing.
fn play_toward_home(tab: BrowserTab, number: Int, turns: Int) -> Board {
  town = atlas.place(number).town()
  make_turns(tab, spelled(town.solution[..turns]))
  var board = town.start
  for turn in town.solution[..turns] { board = board.after(turn) }
  board
}

test "each stone is painted in its own space and covers its tunnels, and the wind is in the rest" {
  set_time_limit(3m)
  (town, turns) = each((1, 2), (5, 0), (5, 9), (14, 10), (17, 0), (19, 3))
  tab = open_for_pictures(town)
  board = play_toward_home(tab, town, turns)
  sight = look_at_stones(tab, "stones-{town}-{turns}")
  expect stray_pixels(sight, board, List.filled(board.stones.size, 0.0)).first() is none
  for (stone, side) in board.tunnels() {
    (doorway, tunnel) =
      (sight.at(stone, 35.0, shapes.bearing(side)), sight.at(stone, 60.0, shapes.bearing(side)))
    if board.stones[stone].scoops.has(side) {
      expect doorway.is_wind() and tunnel.is_wind()
    } else {
      expect doorway.is_stone() and tunnel.is_dark()
    }
  }
}

test "a stone that's held between notches is painted under the pointer, clear of its neighbors" {
  set_time_limit(2m)
  degrees = each(40.0, -115.0)
  tab = open_for_pictures(6)
  board = play_toward_home(tab, 6, 1)
  drag_round(tab, "Stone C", degrees)
  sight = look_at_stones(tab, "held{degrees}")
  expect stray_pixels(sight, board, [0.0, 0.0, degrees, 0.0, 0.0]).first() is none
}
