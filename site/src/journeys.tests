// Whole games, judged only by what the page draws and says.
import random
import test_tabs { BrowserTab, css, wait }
import ./helpers {
  angles, fewest_turns, is_inside, lamps, make_turns, message, open_muted, open_page, open_tunnels,
  position, scoops, turn_count,
}
import ./rules/atlas { river }
import ./rules/sides { Side }
import ./words { letter }

with test_tabs

// The numbers in an element's transform, such as 80, 0 and 90 in "translate(80 0) rotate(90)".
fn placement(tab: BrowserTab, selector: Str) -> List<Int> {
  transform = tab.attribute(css(selector), "transform") else panic("{selector} isn't placed")
  parts = transform.replace("(", " ").replace(")", " ").words().list()
  parts.filter_map(part => part.to_float()?.to_int())
}

fn placements(tab: BrowserTab, class: Str) -> List<List<Int>> {
  var found = List<List<Int>>()
  for number in 1..=tab.count(css(class)) {
    found.push(placement(tab, "{class}:nth-child({number})"))
  }

  found
}

// The stones that turn with this one, as its description has it, and the notches clockwise that
// each goes for one of its own.
fn turned_with(tab: BrowserTab, stone: Int) -> List<(Int, Int)> {
  description = tab.attribute("Stone {letter(stone)}", "aria-description") else ""
  (before, some(rest)) = description.cut_text(" rope joins it to ") else return [(stone, 1)]
  [(stone, 1), (Int(rest[0]) - Int('A'), if before.ends_with("crossed") { -1 } else { 1 })]
}

// The stones that are drawn next to any of these, with solid rock toward it.
fn drawn_blockers(tab: BrowserTab, axles: [List<Int>], stones: [Int]) -> List<Int> {
  var found = List<Int>()
  for other, axle in axles {
    for side in Side.all {
      next_door = [axle[0] + 80 * side.across, axle[1] + 80 * side.down]
      faces_one = stones.any(stone => axles[stone] == next_door)
      if faces_one and not scoops(tab, other).has(side) and not found.has(other) {
        found.push(other)
      }
    }
  }

  found
}

// Checks that a tunnel is drawn open exactly if a scoop is drawn over it, and counts those that
// are.
fn count_open_mouths(tab: BrowserTab, axles: [List<Int>]) -> Int {
  var open = 0
  for i, mouth in placements(tab, ".mouth") {
    stone = axles.find([mouth[0], mouth[1]]) else panic("a tunnel has no stone")
    is_bare = scoops(tab, stone).has(Side.all[mouth[2] / 90])
    expect (tab.count(css(".mouth.open:nth-child({i + 1})")) == 1) == is_bare
    expect (tab.count(css(".layer-chill .open:nth-child({i + 1})")) == 1) == is_bare
    if is_bare { open += 1 }
  }

  open
}

// Follows the hints to the end, and checks that each brings it one turn nearer.
fn follow_hints(tab: BrowserTab) -> Int {
  var counts = List<Int>()
  while tab.is_visible("Hint") {
    tab.press("h")
    advice = message(tab).words().list()
    counts.push(advice[advice.size - 2].to_int() else panic("the hint has no count"))
    make_turns(tab, advice[1] + if advice[2] == "clockwise." { ">" } else { "<" })
  }

  expect counts == List.filled_by(counts.size, i => counts.size - i)
  expect tab.count(css(".rooms.lit")) == 1
  counts.size
}

test "hints alone seal a town, in the number of turns that it gives as the fewest" {
  set_time_limit(3m)
  town = if each(false, true) { river(each(1..=8)) } else { each(1..=20) }
  tab = open_muted(town)
  fewest = fewest_turns(tab)
  expect follow_hints(tab) == fewest and turn_count(tab) == fewest
  expect lamps(tab) == "1 of 3 lamps"
}

test "in aimless play, the marks and tunnels agree with the stones, and hints still lead home" {
  set_time_limit(3m)
  town = each(5, 9, 12, 16, 21, river(3), river(4), river(5), river(8))
  tab = open_muted(town)
  axles = placements(tab, ".millstone")
  var rng = random.new(town)
  for _ in 0..60 {
    stone = rng.below(axles.size)
    moving = turned_with(tab, stone)
    blockers = drawn_blockers(tab, axles, moving.map(it => it.0))
    var expected = position(tab)
    notches = if rng.chance(0.5) { 1 } else { -1 }
    for (each_stone, gearing) in moving {
      if not blockers.is_empty() { break }
      expected[each_stone] = Side.all.filter(side => {
        expected[each_stone].has(Side.all[(Int(side) - notches * gearing).floor_mod(4)])
      })
    }

    make_turns(tab, letter(stone) + if notches == 1 { ">" } else { "<" })
    expect placements(tab, ".blocker") == blockers.map(blocker => axles[blocker])
    expect position(tab) == expected
    expect open_tunnels(tab).starts_with("{count_open_mouths(tab, axles)} of ")
    for other, angle in angles(tab) { expect angle == 0.0 or moving.any(it => it.0 == other) }
  }

  expect follow_hints(tab) > 0
}

test "the stones and the buttons are all in view, in any shape of window" {
  set_time_limit(3m)
  (width, height) = each((320, 568), (390, 780), (740, 360), (820, 1180), (1280, 650))
  tab = open_page("/?town=17", size: (width, height))
  wait(100ms)
  panel = tab.bounding_box(css(".panel"))
  stones = tab.bounding_boxes(css(".handle"))
  expect stones.all(box => box.width >= 44.0 and not box.overlaps(panel))
  expect not panel.overlaps(tab.bounding_box(css("h1")))
  for box in stones + tab.bounding_boxes(css("button")) + [tab.bounding_box(css("#hint-cost"))] {
    expect box.x >= 0.0 and box.x + box.width <= F64(width)
    expect box.y >= 0.0 and box.y + box.height <= F64(height)
  }
}

test "the letters of the widest town can be read on the smallest phone" {
  tab = open_page("/?town=17", size: (320, 568))
  (letters, hubs) = (tab.bounding_boxes(css(".letter")), tab.bounding_boxes(css(".hub")))

  // A line of 11-pixel type is about 13 pixels high.
  expect letters.size == 12 and letters.all(box => box.height >= 13.0)
  for i, box in letters { expect box.width < hubs[i].width }
}

// How far the rooms stop short of the window's left edge, and of its right.
fn margins_of_rooms(town: Int, width: Int, height: Int) -> (F64, F64) {
  tab = open_page("/?town={town}", size: (width, height))
  rooms = tab.bounding_boxes(css(".vault"))
  last = rooms[rooms.size - 1]
  (rooms[0].x, F64(width) - last.x - last.width)
}

test "the rooms are whole in town 18 on a laptop, and balanced in any large or upright window" {
  set_time_limit(2m)
  (town, width, height) = each((18, 1280, 800), (1, 1280, 800), (17, 1920, 1080), (18, 360, 640))
  (left, right) = margins_of_rooms(town, width, height)
  expect (left - right).abs() < 2.0
  if (town, width) == (18, 1280) { expect right > 0.0 }
}

test "a small phone on its side doesn't cut off the town's name" {
  tab = open_page("/", size: (568, 260))
  expect tab.bounding_box(css("h2")).y >= 0.0
}

// The smallest of these are laptops at 300% and 400% zoom. The page may scroll there.
test "in a window of any size, nothing is cut off, and no stone or button is covered" {
  set_time_limit(3m)
  tab = open_page("/?town={each(1, 17, 18)}", size: (1280, 650))
  for width in [240, 320, 427, 568, 844] {
    for height in [162, 217, 260, 330, 480] {
      tab.resize(width, height)
      (page, panel) = (tab.bounding_box(css("main")), tab.bounding_box(css(".panel")))
      expect page.x == 0.0 and page.y == 0.0 and is_inside(panel, page)
      expect tab.bounding_boxes(css(".panel :is(h2, dd, button)")).all(box => is_inside(box, panel))
      (stones, buttons) =
        (tab.bounding_boxes(css(".handle")), tab.bounding_boxes(css("header button")))
      expect (stones + buttons).all(box => is_inside(box, page) and not box.overlaps(panel))
      expect stones.all(box => box.width >= 24.0 and not buttons.any(it => it.overlaps(box)))
    }
  }
}

// A title that's only for screen readers takes up a single pixel.
fn is_title_clear(tab: BrowserTab) -> Bool {
  title = tab.bounding_box(css("h1"))
  title.width <= 1.0 or not title.overlaps(tab.bounding_box(css(".panel")))
}

test "the title doesn't show through the panel of a small phone on its side" {
  tab = open_page("/", size: (568, 260))
  expect is_title_clear(tab)
}

test "the title is clear of the panel at any height, and shows wherever there's room" {
  set_time_limit(3m)
  tab = open_page("/?town={each(1, 18, 19)}", size: (1280, 650))
  for width in [528, 568, 700, 1280] {
    for height in 201..528 by 20 {
      tab.resize(width, height)
      expect is_title_clear(tab)
      expect height < 360 or tab.bounding_box(css("h1")).width > 100.0
    }
  }
}
