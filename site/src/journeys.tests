// Whole games, judged only by what the page draws and says.
import random
import test_tabs { BrowserTab, css }
import ./helpers {
  angles, fewest_turns, lamps, make_turns, message, open_muted, open_tunnels, position, scoops,
  turn_count,
}
import ./rules/atlas { river }
import ./rules/sides { Side }
import ./words { letter }

with test_tabs

// The numbers in an element's transform, such as 80, 0 and 90 in "translate(80 0) rotate(90)".
fn placement(tab: BrowserTab, selector: Str) -> List<Int> {
  transform = tab.attribute(css(selector), "transform") else panic("{selector} isn't placed")
  parts = transform.replace("(", " ").replace(")", " ").words().list()
  parts.filter_map(part => part.to_float()?.to_int())
}

fn placements(tab: BrowserTab, class: Str) -> List<List<Int>> {
  var found = List<List<Int>>()
  for number in 1..=tab.count(css(class)) {
    found.push(placement(tab, "{class}:nth-child({number})"))
  }

  found
}

// The stones that turn with this one, as its description has it, and the notches clockwise that
// each goes for one of its own.
fn turned_with(tab: BrowserTab, stone: Int) -> List<(Int, Int)> {
  description = tab.attribute("Stone {letter(stone)}", "aria-description") else ""
  (before, some(rest)) = description.cut_text(" rope joins it to ") else return [(stone, 1)]
  [(stone, 1), (Int(rest[0]) - Int('A'), if before.ends_with("crossed") { -1 } else { 1 })]
}

// The stones that are drawn next to any of these, with solid rock toward it.
fn drawn_blockers(tab: BrowserTab, axles: [List<Int>], stones: [Int]) -> List<Int> {
  var found = List<Int>()
  for other, axle in axles {
    for side in Side.all {
      next_door = [axle[0] + 80 * side.across, axle[1] + 80 * side.down]
      faces_one = stones.any(stone => axles[stone] == next_door)
      if faces_one and not scoops(tab, other).has(side) and not found.has(other) {
        found.push(other)
      }
    }
  }

  found
}

// Checks that a tunnel is drawn open exactly if a scoop is drawn over it, and counts those that
// are.
fn count_open_mouths(tab: BrowserTab, axles: [List<Int>]) -> Int {
  var open = 0
  for i, mouth in placements(tab, ".mouth") {
    stone = axles.find([mouth[0], mouth[1]]) else panic("a tunnel has no stone")
    is_bare = scoops(tab, stone).has(Side.all[mouth[2] / 90])
    expect (tab.count(css(".mouth.open:nth-child({i + 1})")) == 1) == is_bare
    expect (tab.count(css(".layer-chill .open:nth-child({i + 1})")) == 1) == is_bare
    if is_bare { open += 1 }
  }

  open
}

// Follows the hints to the end, and checks that each brings it one turn nearer.
fn follow_hints(tab: BrowserTab) -> Int {
  var counts = List<Int>()
  while tab.is_visible("Hint") {
    tab.press("h")
    advice = message(tab).words().list()
    counts.push(advice[advice.size - 2].to_int() else panic("the hint has no count"))
    make_turns(tab, advice[1] + if advice[2] == "clockwise." { ">" } else { "<" })
  }

  expect counts == List.filled_by(counts.size, i => counts.size - i)
  expect tab.count(css(".rooms.lit")) == 1
  counts.size
}

test "hints alone seal a town, in the number of turns that it gives as the fewest" {
  set_time_limit(3m)
  town = if each(false, true) { river(each(1..=8)) } else { each(1..=20) }
  tab = open_muted(town)
  fewest = fewest_turns(tab)
  expect follow_hints(tab) == fewest and turn_count(tab) == fewest
  expect lamps(tab) == "1 of 3 lamps"
}

test "in aimless play, the marks and tunnels agree with the stones, and hints still lead home" {
  set_time_limit(3m)
  town = each(5, 9, 12, 16, 21, river(3), river(4), river(5), river(8))
  tab = open_muted(town)
  axles = placements(tab, ".millstone")
  var rng = random.new(town)
  for _ in 0..60 {
    stone = rng.below(axles.size)
    moving = turned_with(tab, stone)
    blockers = drawn_blockers(tab, axles, moving.map(it => it.0))
    var expected = position(tab)
    notches = if rng.chance(0.5) { 1 } else { -1 }
    for (each_stone, gearing) in moving {
      if not blockers.is_empty() { break }
      expected[each_stone] = Side.all.filter(side => {
        expected[each_stone].has(Side.all[(Int(side) - notches * gearing).floor_mod(4)])
      })
    }

    make_turns(tab, letter(stone) + if notches == 1 { ">" } else { "<" })
    expect placements(tab, ".blocker") == blockers.map(blocker => axles[blocker])
    expect position(tab) == expected
    expect open_tunnels(tab).starts_with("{count_open_mouths(tab, axles)} of ")
    for other, angle in angles(tab) { expect angle == 0.0 or moving.any(it => it.0 == other) }
  }

  expect follow_hints(tab) > 0
}
