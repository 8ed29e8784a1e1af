// Clicks, taps and drags on the stones. Most of these play the first town, in which B is free, and
// blocks A until its scoop faces west.
import test_tabs { BrowserTab, css, open_tab, wait }
import ../helpers {
  angles, drag_round, lamps, link_to, make_turns, message, on_face, open_page, point, scoops, tally,
  turn_count,
}
import ../rules/sides { Sides }
import ./shapes { Point }

with test_tabs

fn click_at(tab: BrowserTab, stone: Str, bearing: F64) {
  point(tab, stone, bearing)
  tab.pointer_down()
  tab.pointer_up()
}

fn touch_round(tab: BrowserTab, stone: Str, degrees: F64, finger: Int) {
  (from, to) = (on_face(tab, stone, 0.0), on_face(tab, stone, degrees))
  tab.finger_down(stone, from.x, from.y, finger: finger)
  tab.finger_move(stone, to.x, to.y, finger: finger)
}

// Touches the right side of the stone, and slides by this many pixels before letting go.
fn touch_and_slip(tab: BrowserTab, stone: Str, slip: Point) {
  from = on_face(tab, stone, 90.0)
  tab.finger_down(stone, from.x, from.y)
  tab.finger_move(stone, from.x + slip.x, from.y + slip.y)
  tab.finger_up()
}

fn open_phone(town: Int = 1) -> BrowserTab {
  open_page(link_to(town), size: (390, 780), has_touch: true)
}

test "a click turns a stone the way of the arrow on that side" {
  tab = open_tab("/")
  click_at(tab, "Stone B", 270.0)
  expect scoops(tab, 1) == [:east]
  click_at(tab, "Stone B", 90.0)
  click_at(tab, "Stone B", 90.0)
  expect scoops(tab, 1) == [:west] and turn_count(tab) == 3
}

test "the first town goes as README.md shows it" {
  tab = open_tab("/")
  click_at(tab, "Stone A", 90.0)
  expect message(tab) == "Stone A won't turn. B has solid rock in its way."
  click_at(tab, "Stone B", 90.0)
  expect scoops(tab, 1) == [:west]
  click_at(tab, "Stone A", 90.0)
  expect message(tab) == "Sealed in 2 turns, the fewest there can be. Sleep well."
  expect tab.count(css(".rooms.lit")) == 1
}

test "a dragged stone follows the pointer, and turns by whole notches when it's let go" {
  tab = open_tab("/")
  drag_round(tab, "Stone B", -165.0)
  expect (angles(tab)[1] + 165.0).abs() < 3.0 and turn_count(tab) == 0
  tab.pointer_up()
  wait(1s)
  expect scoops(tab, 1) == [:north] and angles(tab) == [0.0, 0.0] and turn_count(tab) == 2
  click_at(tab, "Stone B", 90.0)
  expect scoops(tab, 1) == [:east]
}

test "a stone that's dragged back to where it was doesn't turn" {
  tab = open_tab("/")
  drag_round(tab, "Stone B", 100.0)
  point(tab, "Stone B", 5.0)
  tab.pointer_up()
  expect scoops(tab, 1) == [:south] and turn_count(tab) == 0
}

test "dragging a blocked stone shows the blocker, and only rattles it" {
  tab = open_tab("/")
  drag_round(tab, "Stone A", 90.0)
  expect angles(tab) == [2.0, 0.0] and tab.count(css(".blocker")) == 1
  tab.pointer_up()
  expect scoops(tab, 0) == [:east, :west] and turn_count(tab) == 0
}

test "Escape gives up a drag" {
  tab = open_tab("/")
  drag_round(tab, "Stone B", 90.0)
  tab.press("escape")
  point(tab, "Stone B", 120.0)
  tab.pointer_up()
  wait(1s)
  expect scoops(tab, 1) == [:south] and angles(tab) == [0.0, 0.0] and turn_count(tab) == 0
}

// The browser's menu takes the pointer, and the page never hears that the button was let go.
test "a drag that's cut off by the browser's menu lets the stone go" {
  tab = open_tab("/")
  drag_round(tab, "Stone B", 50.0)
  tab.fire_event("Stone B", "lostpointercapture")
  point(tab, "Stone B", 140.0)
  wait(1s)
  expect angles(tab) == [0.0, 0.0] and turn_count(tab) == 0
}

test "a drag that's carried past the sealing notch stops there" {
  tab = open_tab("/")
  click_at(tab, "Stone B", 90.0)
  drag_round(tab, "Stone A", 170.0)
  tab.pointer_up()
  wait(1s)
  expect tally(tab) == ["0 of 1", "2", "2"] and angles(tab) == [0.0, 0.0]
}

// In this town, C's last turn seals it in one notch clockwise, or in two the other way.
test "a drag of just over half a circle stops at the sealing notch that it passed" {
  tab = open_tab("/?town=2")
  make_turns(tab, "A< B> B>")
  drag_round(tab, "Stone C", 190.0)
  tab.pointer_up()
  expect tally(tab) == ["0 of 3", "4", "4"] and lamps(tab) == "3 of 3 lamps"
}

test "a touch that the browser takes over turns nothing" {
  tab = open_phone()
  touch_round(tab, "Stone B", 90.0, 1)
  expect angles(tab)[1] > 80.0
  tab.cancel_touch()
  wait(1s)
  expect scoops(tab, 1) == [:south] and angles(tab) == [0.0, 0.0]
}

test "two fingers can't turn two neighbors at once" {
  tab = open_phone()
  click_at(tab, "Stone B", 90.0)
  touch_round(tab, "Stone A", 80.0, 1)
  touch_round(tab, "Stone B", 80.0, 2)
  expect angles(tab)[0] == 0.0 and angles(tab)[1] > 70.0
  tab.finger_up(finger: 1)
  tab.finger_up(finger: 2)
  expect scoops(tab, 0) == [:east, :west] and scoops(tab, 1) == [:north]
}

test "a tap on a small stone turns it, though the finger slips a little" {
  tab = open_phone(town: 17)
  touch_and_slip(tab, "Stone B", Point { x: 6.0, y: 0.0 })
  expect turn_count(tab) == 1
}

test "on a stone of any size, a slip in any direction is a tap, and a longer slide is a drag" {
  set_time_limit(2m)
  tab = open_phone(town: each(1, 17))
  clockwise = Sides.of(scoops(tab, 1)).turned(:clockwise).list()
  for bearing in 0..360 by 45 {
    touch_and_slip(tab, "Stone B", shapes.polar(14.0, F64(bearing)))
    expect scoops(tab, 1) == clockwise and turn_count(tab) == 1
    tab.press("u")
    wait(1s)
  }

  touch_and_slip(tab, "Stone B", Point { x: 0.0, y: -20.0 })
  expect Sides.of(scoops(tab, 1)).turned(:clockwise).turned(:clockwise).list() == clockwise
  expect turn_count(tab) == 1
}
