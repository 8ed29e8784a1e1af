// Ways to play the page, and to read the drawing back.
import test_tabs { BoundingBox, BrowserTab, css, open_tab }
import ./rules/atlas
import ./rules/board { Turn }
import ./rules/sides { Side }
import ./scene/shapes { Point }
import ./words { letter }

// Sound needs a real browser, in which whole games are slow to play.
pub fn open_muted(town: Int) -> BrowserTab {
  tab = open_tab("/?town={atlas.label(town)}")
  tab.click("Sound")
  tab
}

pub fn choose_town(tab: BrowserTab, name: Str) {
  tab.click("Towns")
  tab.click(css(".town strong", text: name))
}

// The angle from its notch at which each stone is drawn.
pub fn angles(tab: BrowserTab) -> List<F64> {
  var found = List<F64>()
  for number in 1..=tab.count(css(".millstone")) {
    transform = tab.attribute(css(".millstone:nth-child({number}) .wheel"), "transform") else ""
    found.push(transform.replace("rotate(", "").replace(")", "").to_float() else panic("no angle"))
  }

  found
}

// The numbers of open tunnels, of turns made and of the fewest turns that seal the town.
pub fn tally(tab: BrowserTab) -> List<Text> { tab.texts(css(".tally dd")) }

pub fn open_tunnels(tab: BrowserTab) -> Text { tally(tab)[0] }

pub fn turn_count(tab: BrowserTab) -> Int { number_in(tally(tab)[1]) }

pub fn fewest_turns(tab: BrowserTab) -> Int { number_in(tally(tab)[2]) }

fn number_in(text: Str) -> Int {
  number = text.to_int() else panic("{text} isn't a number")
  expect text == "{number}"
  number
}

// The sides that a stone's scoops face, found from the outline that's drawn.
pub fn scoops(tab: BrowserTab, stone: Int) -> List<Side> {
  scoops_in(tab, ".millstone:nth-child({stone + 1}) .face")
}

fn scoops_in(tab: BrowserTab, path: Str) -> List<Side> {
  outline = tab.attribute(css(path), "d") else ""
  arcs = outline.split('A').list()
  Side.all.filter(side => arcs[1 + 2 * Int(side)].starts_with(" 52"))
}

pub fn position(tab: BrowserTab) -> List<List<Side>> {
  List.filled_by(tab.count(css(".millstone")), stone => scoops(tab, stone))
}

// The position that the player's taps meet, which the drawing lags behind while it rolls back.
pub fn position_of_handles(tab: BrowserTab) -> List<List<Side>> {
  List.filled_by(tab.count(css(".handle")), stone => scoops_in(tab, "#stone-{stone} .reach"))
}

// Makes turns by the keyboard. "B> A<" turns B clockwise, and then A counterclockwise.
pub fn make_turns(tab: BrowserTab, turns: Str) {
  for turn in turns.words() {
    tab.press_in("Stone {turn[..1]}", if turn.ends_with(">") { "right" } else { "left" })
  }
}

// The turns as `make_turns` takes them.
pub fn spelled(turns: [Turn]) -> Text {
  turns.map(turn => letter(turn.stone) + if turn.way == :clockwise { ">" } else { "<" }).join(" ")
}

// A point on a stone's face, measured from the corner of its box.
pub fn on_face(tab: BrowserTab, stone: Str, bearing: F64) -> Point {
  half = tab.bounding_box(stone).width / 2.0
  Point { x: half, y: half }.plus(shapes.polar(half * 0.45, bearing))
}

pub fn point(tab: BrowserTab, stone: Str, bearing: F64) {
  at = on_face(tab, stone, bearing)
  tab.point_at(stone, at.x, at.y)
}

// Presses at the top of the stone and goes round, but doesn't let go.
pub fn drag_round(tab: BrowserTab, stone: Str, degrees: F64) {
  point(tab, stone, 0.0)
  tab.pointer_down()
  for step in 1..=6 { point(tab, stone, degrees * F64(step) / 6.0) }
}

pub fn message(tab: BrowserTab) -> Text { tab.texts(css(".message")).join("") }

pub fn lamps(tab: BrowserTab) -> Text? { tab.attribute(css(".panel .lamps"), "aria-label") }

// What the map says of all the lamps.
pub fn total(tab: BrowserTab) -> Text {
  tab.click("Towns")
  said = tab.texts(css(".total")).join("")
  tab.click("Close")
  said
}

pub fn warns_of_failure(tab: BrowserTab) -> Bool {
  tab.is_visible("Your changes couldn't be saved on this device.")
}

pub fn is_inside(box: BoundingBox, frame: BoundingBox) -> Bool {
  is_across = frame.x <= box.x and box.x + box.width <= frame.x + frame.width
  is_across and frame.y <= box.y and box.y + box.height <= frame.y + frame.height
}
