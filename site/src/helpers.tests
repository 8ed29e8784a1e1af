// Ways to open the page and play it, and to read back what it draws and says.
import test_tabs { BoundingBox, BrowserTab, css, open_blank_tab, open_tab }
import ./rules/atlas
import ./rules/board { Turn }
import ./rules/sides { Side }
import ./scene/shapes { Point }
import ./words { letter }

// These are written out, so that a change to the page's words can't go unnoticed.
pub const partly_lost_warning = "Some saved progress couldn't be read. The rest has been kept."
pub const all_lost_warning = "Your saved progress couldn't be read, so the game starts afresh."
pub const failure_warning = "Your changes couldn't be saved on this device."

pub fn link_to(town: Int) -> Text { "/?town={atlas.label(town)}" }

// Opens the page in a tab that has been set up first. Tabs of one browser share their storage,
// which stays as it is if no save is given.
pub fn open_page(
  address: Str,
  browser: Str = "tab",
  save: Str? = none,
  is_muted: Bool = false,
  is_full: Bool = false,
  size: (Int, Int)? = none,
  has_touch: Bool = false,
  reduces_motion: Bool = false,
  is_hidden: Bool = false,
) -> BrowserTab {
  tab = open_blank_tab(browser: browser)
  if save is not none { tab.store(:local, "progress", save) }
  if is_muted { tab.store(:local, "sound", "false") }
  if is_full { tab.set_storage_full(true) }
  if has_touch { tab.add_touch_screen() }
  if size is some((width, height)) { tab.resize(width, height) }
  if reduces_motion { tab.set_reduced_motion(true) }
  if is_hidden { tab.hide() }
  tab.visit(address)
  tab
}

// Sound needs a real browser, in which whole games are slow to play.
pub fn open_muted(town: Int) -> BrowserTab {
  tab = open_tab(link_to(town))
  tab.click("Sound")
  tab
}

pub fn open_with(save: Str?, address: Str = "/", browser: Str = "tab") -> BrowserTab {
  open_page(address, browser: browser, save: save, is_muted: true)
}

pub fn choose_town(tab: BrowserTab, name: Str) {
  tab.click("Towns")
  tab.click(css(".town strong", text: name))
}

// The angle from its notch at which each stone is drawn.
pub fn angles(tab: BrowserTab) -> List<F64> {
  var found = List<F64>()
  for number in 1..=tab.count(css(".millstone")) {
    transform = tab.attribute(css(".millstone:nth-child({number}) .wheel"), "transform") else ""
    found.push(transform.replace("rotate(", "").replace(")", "").to_float() else panic("no angle"))
  }

  found
}

// The numbers of open tunnels, of turns made and of the fewest turns that seal the town.
pub fn tally(tab: BrowserTab) -> List<Text> { tab.texts(css(".tally dd")) }

pub fn open_tunnels(tab: BrowserTab) -> Text { tally(tab)[0] }

pub fn turn_count(tab: BrowserTab) -> Int { number_in(tally(tab)[1]) }

pub fn fewest_turns(tab: BrowserTab) -> Int { number_in(tally(tab)[2]) }

fn number_in(text: Str) -> Int {
  number = text.to_int() else panic("{text} isn't a number")
  expect text == "{number}"
  number
}

// The sides that a stone's scoops face, found from the outline that's drawn.
pub fn scoops(tab: BrowserTab, stone: Int) -> List<Side> {
  scoops_in(tab, ".millstone:nth-child({stone + 1}) .face")
}

fn scoops_in(tab: BrowserTab, path: Str) -> List<Side> {
  outline = tab.attribute(css(path), "d") else ""
  arcs = outline.split('A').list()
  Side.all.filter(side => arcs[1 + 2 * Int(side)].starts_with(" 52"))
}

pub fn position(tab: BrowserTab) -> List<List<Side>> {
  List.filled_by(tab.count(css(".millstone")), stone => scoops(tab, stone))
}

// The position that the player's taps meet, which the drawing lags behind while it rolls back.
pub fn position_of_handles(tab: BrowserTab) -> List<List<Side>> {
  List.filled_by(tab.count(css(".handle")), stone => scoops_in(tab, "#stone-{stone} .reach"))
}

// Makes turns by the keyboard. "B> A<" turns B clockwise, and then A counterclockwise.
pub fn make_turns(tab: BrowserTab, turns: Str) {
  for turn in turns.words() {
    tab.press_in("Stone {turn[..1]}", if turn.ends_with(">") { "right" } else { "left" })
  }
}

// The turns as `make_turns` takes them.
pub fn spelled(turns: [Turn]) -> Text {
  turns.map(turn => letter(turn.stone) + if turn.way == :clockwise { ">" } else { "<" }).join(" ")
}

// A point on a stone's face, measured from the corner of its box.
pub fn on_face(tab: BrowserTab, stone: Str, bearing: F64) -> Point {
  half = tab.bounding_box(stone).width / 2.0
  Point { x: half, y: half }.plus(shapes.polar(half * 0.45, bearing))
}

pub fn point(tab: BrowserTab, stone: Str, bearing: F64) {
  at = on_face(tab, stone, bearing)
  tab.point_at(stone, at.x, at.y)
}

// Presses at the top of the stone and goes round, but doesn't let go.
pub fn drag_round(tab: BrowserTab, stone: Str, degrees: F64) {
  point(tab, stone, 0.0)
  tab.pointer_down()
  for step in 1..=6 { point(tab, stone, degrees * F64(step) / 6.0) }
}

// As in "Town R1".
pub fn town_label(tab: BrowserTab) -> Text { tab.texts(css("h2 small")).join("") }

pub fn message(tab: BrowserTab) -> Text { tab.texts(css(".message")).join("") }

pub fn lamps(tab: BrowserTab) -> Text? { tab.attribute(css(".panel .lamps"), "aria-label") }

// What the map says of all the lamps.
pub fn total(tab: BrowserTab) -> Text {
  tab.click("Towns")
  said = tab.texts(css(".total")).join("")
  tab.click("Close")
  said
}

pub fn damage_warning(tab: BrowserTab) -> Text { tab.texts(css(".damage")).join("") }

pub fn warns_of_failure(tab: BrowserTab) -> Bool { tab.is_visible(failure_warning) }

pub fn is_inside(box: BoundingBox, frame: BoundingBox) -> Bool {
  is_across = frame.x <= box.x and box.x + box.width <= frame.x + frame.width
  is_across and frame.y <= box.y and box.y + box.height <= frame.y + frame.height
}

pub fn distance(a: Point, b: Point) -> F64 { (a.x - b.x).hypot(a.y - b.y) }
