// Ways to look at the pixels that Chromium paints, after every style and layer has had its say.
import test_tabs { BoundingBox, BrowserTab, css, wait }
import ./helpers { distance, link_to, open_page }
import ./scene/shapes { Point }

pub port Screenshots {
  read(name: Str) -> Picture
}

pub data Picture { width: Int, height: Int, rgb: List<u8> }
pub data Color { red: Int, green: Int, blue: Int }

pub fn open_for_pictures(town: Int, is_still: Bool = false) -> BrowserTab {
  open_page(link_to(town), size: (1100, 600), reduces_motion: is_still)
}

// The page once it's at rest. Tests run side by side, so each picture needs a name of its own.
// It's left in tmp/screenshots, to look at if the test fails.
pub fn look(tab: BrowserTab, name: Str) -> Picture {
  // A stone that has the focus wears a ring and arrows.
  tab.focus("Towns")
  wait(1s)
  tab.screenshot(name)
  Screenshots.read(name)
}

pub fn Picture.at(self, point: Point) -> Color {
  (x, y) = (point.x.floor().to_int() else -1, point.y.floor().to_int() else -1)
  if not (0 <= x < @width and 0 <= y < @height) { panic("{point.svg()} is out of the window") }
  start = 3 * (y * @width + x)
  Color { red: @rgb[start], green: @rgb[start + 1], blue: @rgb[start + 2] }
}

// The point that's these fractions of the way across the box and down it.
pub fn within(box: BoundingBox, across: F64, down: F64) -> Point {
  Point { x: box.x + across * box.width, y: box.y + down * box.height }
}

// These ranges are wide, so that a change of shade passes and a missing shape doesn't.
pub fn Color.is_dark(self) -> Bool { max(@red, max(@green, @blue)) < 80 }

pub fn Color.is_lamplight(self) -> Bool { @red > 220 and @green > 150 and @red > @blue + 40 }

pub fn Color.is_stone(self) -> Bool { @red > @green > @blue and @green > 120 and @blue > 75 }

pub fn Color.is_rope(self) -> Bool { @red > @green > @blue and not @is_stone() }

pub fn Color.is_wind(self) -> Bool { @blue > @red + 10 and @blue > @green and @blue > 110 }

pub fn Color.is_warning(self) -> Bool { @red > 180 and @green < 90 and @blue < 90 }

pub fn Color.is_arrow(self) -> Bool { @green > @red + 60 and @green < 150 }

// A picture, and where the stones are in it.
pub data Sight { picture: Picture, axles: List<Point>, scale: F64 }

// Lengths are measured against the gap between two axles, as the rules' geometry is.
pub fn look_at_stones(tab: BrowserTab, name: Str) -> Sight {
  picture = look(tab, name)
  axles = tab.bounding_boxes(css(".hub")).map(hub => within(hub, 0.5, 0.5))
  gap = axles[1..].map(axle => distance(axles[0], axle)).min() else panic("there's only one stone")
  Sight { picture, axles, scale: gap / shapes.spacing }
}

// The color at this distance from a stone's axle, and this many degrees clockwise from straight up.
pub fn Sight.at(self, stone: Int, reach: F64, bearing: F64) -> Color {
  @picture.at(@axles[stone].plus(shapes.polar(reach * @scale, bearing)))
}

// Where a pixel is from a stone's axle, in the units of the drawing.
pub fn Sight.from_axle(self, stone: Int, pixel: Point) -> Point {
  Point { x: (pixel.x - @axles[stone].x) / @scale, y: (pixel.y - @axles[stone].y) / @scale }
}

// How much redder and less green a stone's face has become since an earlier picture, on average.
pub fn Sight.reddening(self, earlier: Sight, stone: Int) -> Int {
  var total = 0
  for bearing in 0..360 by 10 {
    (was, now) = (earlier.at(stone, 17.0, F64(bearing)), @at(stone, 17.0, F64(bearing)))
    total += (now.red - now.green) - (was.red - was.green)
  }

  total / 36
}
