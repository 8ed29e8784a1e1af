// The marks as the player sees them, judged from screenshots. These need `stet test --scripts`.
// Most play Nine Monks, whose stones stand three by three.
import test_tabs
import ../helpers { make_turns, message }
import ../pictures { Screenshots, Sight, look_at_stones, open_for_pictures }
import ../rules/atlas
import ../words { letter }

with test_tabs, Screenshots = process("../../host/read_screenshot.py")

// Each stone whose color has changed, and how.
fn tints(plain: Sight, marked: Sight) -> List<Text> {
  var found = List<Text>()
  for stone in 0..plain.axles.size {
    match marked.reddening(plain, stone) {
      -2..=2 => {}
      15..=510 => found.push("{letter(stone)} red")
      -510..=-15 => found.push("{letter(stone)} green")
      else => found.push("{letter(stone)} faint")
    }
  }

  found
}

// The bearings at which a stone has a patch of red inside its rim.
fn warnings(sight: Sight, stone: Int) -> List<F64> {
  [0.0, 90.0, 180.0, 270.0].filter(bearing => sight.at(stone, 33.0, bearing).is_warning())
}

// The arrow is most of a ring, and is thickest at its head. It points at the gap in the ring, which
// is therefore nearer to the head in the way that it points.
fn arrow_way(sight: Sight, stone: Int) -> Way {
  thickness = List.filled_by(72, step => {
    List
      .filled_by(20, i => sight.at(stone, F64(12 + i), F64(step) * 5.0))
      .count(it => it.is_arrow())
  })

  thickest = thickness.max() else 0
  expect thickest >= 10 and thickness.count(it => it > 0) > 36
  head = thickness.find(thickest) else panic("the thickest is among them")
  onward = thickness[head..] + thickness[..head]
  ahead = onward.find(0) else panic("the ring has no gap")
  behind = onward.reversed().find(0) else panic("the ring has no gap")
  if ahead < behind { :clockwise } else { :counterclockwise }
}

test "a refused turn reddens each blocker where it's in the way, and no other stone" {
  set_time_limit(2m)
  is_still = each(false, true)
  tab = open_for_pictures(14, is_still: is_still)
  plain = look_at_stones(tab, "unrefused-{is_still}")
  make_turns(tab, "F>")
  first = look_at_stones(tab, "refused-F-{is_still}")
  expect tints(plain, first) == ["E red", "I red"]
  expect warnings(first, 4) == [90.0] and warnings(first, 8) == [0.0]
  make_turns(tab, "D<")
  second = look_at_stones(tab, "refused-D-{is_still}")
  expect tints(plain, second) == ["A red", "E red"]
  expect warnings(second, 0) == [180.0] and warnings(second, 4) == [270.0]
}

test "a hint turns its stone green, with an arrow that points the way that the words say" {
  set_time_limit(2m)
  is_still = each(false, true)
  (turns, stone, way) = each(("", 0, Way.clockwise), ("A>", 1, Way.counterclockwise))
  tab = open_for_pictures(14, is_still: is_still)
  make_turns(tab, turns)
  plain = look_at_stones(tab, "unhinted-{way.name}-{is_still}")
  tab.click("Hint")
  hinted = look_at_stones(tab, "hinted-{way.name}-{is_still}")
  expect message(tab).starts_with("Turn {letter(stone)} {way.name}.")
  expect tints(plain, hinted) == ["{letter(stone)} green"]
  expect arrow_way(hinted, stone) == way
}

test "a pair's blockers turn red wherever they're in its way, and a hint has an arrow for each" {
  set_time_limit(2m)
  tab = open_for_pictures(atlas.river(2))
  plain = look_at_stones(tab, "pair-unrefused")
  make_turns(tab, "C>")
  refused = look_at_stones(tab, "pair-refused")
  expect tints(plain, refused) == ["B red", "D red"]
  expect warnings(refused, 1) == [90.0, 180.0] and warnings(refused, 3) == [90.0]
  make_turns(tab, "A> D> A> B> B>")
  unhinted = look_at_stones(tab, "pair-unhinted")
  tab.click("Hint")
  hinted = look_at_stones(tab, "pair-hinted")
  expect tints(unhinted, hinted) == ["C green", "E green"]
  expect arrow_way(hinted, 2) == :counterclockwise and arrow_way(hinted, 4) == :clockwise
}
