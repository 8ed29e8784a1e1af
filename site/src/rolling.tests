// The stones roll back to their start on Restart.
import test_tabs { BrowserTab, css, open_tab, wait }
import ./helpers {
  angles, choose_town, drag_round, lamps, make_turns, message, open_muted, open_page, open_tunnels,
  position, scoops, spelled, turn_count,
}
import ./rules/atlas { river }

with test_tabs

// Opens the town, makes the turns, and lets the last one come to rest.
fn open_and_play(town: Int, turns: Str) -> BrowserTab {
  tab = open_muted(town)
  make_turns(tab, turns)
  wait(1s)
  tab
}

fn is_still(tab: BrowserTab) -> Bool { angles(tab).all(angle => angle == 0.0) }

fn is_at_start(tab: BrowserTab, town: Int) -> Bool {
  is_still(tab) and position(tab) == atlas.place(town).start.stones.map(it => it.scoops.list())
}

// The stones' angles now, and every twentieth of a second for a second and a half.
fn watch(tab: BrowserTab) -> List<List<F64>> {
  var seen: List<List<F64>> = [angles(tab)]
  for _ in 0..30 {
    wait(50ms)
    seen.push(angles(tab))
  }

  seen
}

// The stones that were seen between two notches.
fn movers(seen: [List<F64>]) -> List<Int> {
  List
    .filled_by(seen[0].size, stone => stone)
    .filter(stone => seen.any(it => it[stone] % 90.0 != 0.0))
}

test "one turn rolls back the way that it came, and Undo brings the game back with a jump" {
  tab = open_and_play(1, "B>")
  tab.click("Restart")
  expect turn_count(tab) == 0 and scoops(tab, 1) == [:south] and angles(tab) == [0.0, 90.0]
  seen = watch(tab)
  expect 90.0 > seen[2][1] > seen[5][1] > 10.0 and movers(seen) == [1]
  for i in 1..seen.size { expect seen[i - 1][1] >= seen[i][1] >= 0.0 }
  expect is_at_start(tab, 1) and turn_count(tab) == 0
  tab.click("Undo")
  expect turn_count(tab) == 1 and scoops(tab, 1) == [:west] and is_still(tab)
  make_turns(tab, "A>")
  expect lamps(tab) == "3 of 3 lamps"
}

test "the stones on a crossed rope roll back opposite ways, always by the same angle" {
  set_time_limit(2m)
  tab = open_and_play(river(11), "B>")
  expect scoops(tab, 1) == [:north, :south, :west] and scoops(tab, 5) == [:east]
  tab.press("r")
  seen = watch(tab)
  expect seen.all(it => it[1] == -it[5]) and 90.0 > seen[2][1] > seen[5][1] > 0.0
  expect movers(seen) == [1, 5] and is_still(tab)
  expect scoops(tab, 1) == [:east, :south, :west] and scoops(tab, 5) == [:south]
}

test "two stones roll back one after the other, and no other moves" {
  tab = open_and_play(river(5), "H> J<")
  tab.click("Restart")
  seen = watch(tab)
  expect movers(seen) == [7, 9] and seen.all(it => it[7] == 0.0 or it[9] == 0.0)
  expect scoops(tab, 7) == [:north, :south, :west] and scoops(tab, 9) == [:east]
  expect is_at_start(tab, river(5))
}

test "the longest town rolls back in time, however few frames there are" {
  set_time_limit(2m)
  tab = open_and_play(18, spelled(atlas.place(18).town().solution))
  frames = each(60, 1, 0)
  if frames > 0 { tab.set_frame_rate(frames) }
  tab.click("Restart")
  if frames == 0 { tab.hide() }
  expect turn_count(tab) == 0 and tab.count(css(".rooms.lit")) == 0
  wait(250ms)
  expect not is_at_start(tab, 18)
  wait(1250ms)
  expect is_at_start(tab, 18)
}

test "a stone that's still rolling, or is being dragged, rolls back from where it's drawn" {
  tab = open_muted(1)
  make_turns(tab, "B>")
  wait(100ms)
  is_dragged = each(false, true)
  if is_dragged { drag_round(tab, "Stone B", 50.0) }
  from_start = 90.0 + angles(tab)[1]
  tab.press("r")
  expect scoops(tab, 1) == [:south] and angles(tab) == [0.0, from_start] and from_start != 90.0
  if is_dragged { tab.pointer_up() }
  wait(1500ms)
  expect is_at_start(tab, 1) and turn_count(tab) == 0
}

test "nothing rolls if the stones already stand as they began" {
  tab = open_muted(1)
  for button in ["Hint", "Restart"] { tab.click(button) }
  expect is_at_start(tab, 1) and movers(watch(tab)) == []
  make_turns(tab, "B> B<")
  wait(1s)
  tab.click("Restart")
  expect is_at_start(tab, 1) and movers(watch(tab)) == []
  tab.click("Undo")
  expect turn_count(tab) == 2
}

test "with reduced motion the stones jump, and the lamps are kept" {
  tab = open_page("/?town=r1", reduces_motion: true)
  make_turns(tab, "C> A> D> B< D>")
  tab.click("Restart")
  expect is_at_start(tab, river(1))
  expect open_tunnels(tab) == "3 of 3" and lamps(tab) == "3 of 3 lamps"
}

test "the stones jump in another tab, and the roll saves nothing more" {
  (tab, other) = (open_and_play(1, "B>"), open_tab("/"))
  tab.click("Restart")
  saved = tab.stored(:local, "progress")
  wait(100ms)
  expect is_at_start(other, 1) and not is_still(tab)
  wait(1400ms)
  expect tab.stored(:local, "progress") == saved
}

// A tenth of a second after Restart.
fn mid_roll(town: Int, turns: Str) -> BrowserTab {
  tab = open_and_play(town, turns)
  tab.click("Restart")
  wait(100ms)
  expect not is_still(tab)
  tab
}

test "a turn ends the roll, and is made from the start" {
  tab = mid_roll(1, "B>")
  make_turns(tab, "B>")
  expect turn_count(tab) == 1 and scoops(tab, 1) == [:west] and -90.0 <= angles(tab)[1] < -85.0
  wait(1500ms)
  expect scoops(tab, 1) == [:west] and is_still(tab)
  make_turns(tab, "A>")
  expect turn_count(tab) == 2 and lamps(tab) == "3 of 3 lamps"
}

test "a hint ends the roll, and is for the start" {
  tab = mid_roll(1, "B>")
  tab.click("Hint")
  expect is_at_start(tab, 1) and movers(watch(tab)) == []
  expect message(tab) == "Turn B clockwise. The shortest way from here takes 2 turns."
}

test "a turn that's blocked at the start ends the roll, and is refused" {
  tab = mid_roll(river(1), "C>")
  make_turns(tab, "A>")
  expect scoops(tab, 2) == [:north, :south, :west] and turn_count(tab) == 0

  // Only the pair that was refused moves, as it rattles.
  expect movers(watch(tab)) == [0, 3] and is_at_start(tab, river(1))
  expect tab.attribute(css(".blocker"), "transform")
    == tab.attribute(css(".millstone:nth-child(3)"), "transform")
}

test "a reload, a second Restart or Undo ends the roll, and the old game is kept" {
  tab = mid_roll(river(1), "C>")
  step = each("reload", "r", "")
  if step == "reload" { tab.reload() } else if step == "r" { tab.press("r") }
  expect step == "" or (is_at_start(tab, river(1)) and movers(watch(tab)) == [])
  tab.click("Undo")
  expect turn_count(tab) == 1 and scoops(tab, 2) == [:north, :east, :west]
  expect is_still(tab) and movers(watch(tab)) == []
}

test "a drag ends the roll, and is made from the start" {
  tab = mid_roll(1, "B> A>")
  drag_round(tab, "Stone B", -80.0)
  expect position(tab) == [[:east, :west], [:south]]
  expect angles(tab)[0] == 0.0 and (angles(tab)[1] + 80.0).abs() < 3.0
  tab.pointer_up()
  wait(1500ms)
  expect scoops(tab, 1) == [:east] and is_still(tab) and turn_count(tab) == 1
}

test "going to another town ends the roll" {
  tab = mid_roll(2, "A< B> B>")
  choose_town(tab, "Doorstep")
  expect is_at_start(tab, 1) and movers(watch(tab)) == []
}

test "another tab ends the roll only by playing in the same town" {
  town = each(1, 2)
  other = open_tab("/?town={town}")
  tab = mid_roll(1, "B>")
  other.press("h")
  expect is_at_start(tab, 1) == (town == 1)
}

test "a roll that was ended doesn't cut the next one short" {
  tab = mid_roll(1, "B>")
  make_turns(tab, "B<")
  wait(250ms)
  tab.click("Restart")
  wait(250ms)
  expect angles(tab)[1] < -10.0
}
