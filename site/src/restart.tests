// Restart, and the game that it puts aside for Undo to bring back. Its roll is in rolling.tests.
import test_tabs { BrowserTab, css, open_tab }
import ./helpers {
  choose_town, lamps, make_turns, message, open_muted, position, spelled, tally, turn_count,
}
import ./rules/atlas

with test_tabs

test "Restart goes back to the first position" {
  tab = open_tab("/")
  expect tab.is_disabled("Undo") and tab.is_disabled("Restart")
  tab.press_in("Stone B", "right")
  tab.press_in("Stone A", "right")
  expect tally(tab) == ["0 of 1", "2", "2"]
  tab.click("Restart")
  expect tally(tab) == ["1 of 1", "0", "2"] and tab.count(css(".rooms.lit")) == 0
}

test "a long game outlasts a stray Restart, a stray turn and a reload" {
  set_time_limit(2m)
  tab = open_muted(18)
  solution = atlas.place(18).town().solution
  make_turns(tab, spelled(solution[..49]))
  left = position(tab)
  tab.click("Restart")
  make_turns(tab, spelled(solution[..1]))
  tab.reload()
  for _ in 0..2 { tab.click("Undo") }
  expect position(tab) == left and turn_count(tab) == 49
  make_turns(tab, spelled(solution[49..]))
  expect lamps(tab) == "3 of 3 lamps"
}

test "a game stays aside in its own town, and the panel says when it's back" {
  tab = open_muted(2)
  make_turns(tab, "A< B> B>")
  tab.click("Restart")
  tab.reload()
  choose_town(tab, "Doorstep")
  expect tab.is_disabled("Undo")
  choose_town(tab, "Three Sisters")
  tab.click("Undo")
  expect turn_count(tab) == 3 and message(tab) == "The earlier game is back."
  make_turns(tab, "C>")
  expect message(tab) == "Sealed in 4 turns, the fewest there can be. Sleep well."
  expect lamps(tab) == "3 of 3 lamps"
}

test "a game stays aside when the map is closed by choosing the same town" {
  tab = open_tab("/")
  make_turns(tab, "B< B<")
  tab.click("Restart")
  choose_town(tab, "Doorstep")
  tab.press("u")
  expect turn_count(tab) == 2
}

test "a game that Undo has brought back doesn't follow the player to the next town" {
  tab = open_tab("/")
  make_turns(tab, "B> A>")
  tab.click("Restart")
  tab.click("Undo")
  tab.click("Next")
  expect tab.is_disabled("Undo")
}

test "Undo takes back the new attempt first, whose hint counts against the old game" {
  set_time_limit(2m)
  (town, old_game, stray_turn, ending, unhinted_lamps) =
    each((1, "B< B<", "B>", "B< A>", 2), (2, "A< B> B>", "A>", "C>", 3))
  tab = open_muted(town)
  start = position(tab)
  make_turns(tab, old_game)
  left = (position(tab), old_game.words().list().size)
  if each(true, false) {
    for button in ["Restart", "Undo"] { tab.click(button) }
    expect (position(tab), turn_count(tab)) == left
  }

  tab.click("Restart")
  make_turns(tab, stray_turn)
  takes_hint = each(true, false)
  if takes_hint { tab.click("Hint") }
  if each(true, false) { tab.reload() }
  tab.click("Undo")
  expect position(tab) == start and turn_count(tab) == 0
  tab.click("Undo")
  expect (position(tab), turn_count(tab)) == left
  make_turns(tab, ending)
  expect lamps(tab) == "{if takes_hint { 1 } else { unhinted_lamps }} of 3 lamps"
}

// Presses the button, or else its shortcut. A button that's disabled is left alone.
fn ask_for(tab: BrowserTab, button: Str, is_by_key: Bool) {
  if is_by_key {
    tab.press(button[..1].lower_ascii())
  } else if tab.is_enabled(button) {
    tab.click(button)
  }
}

test "a game that Undo brings back is hinted exactly if either tab showed a hint meanwhile" {
  set_time_limit(2m)
  tabs = [open_muted(1), open_tab("/")]
  is_by_key = each(true, false)
  make_turns(tabs[0], "B>")
  ask_for(tabs[0], "Restart", is_by_key)
  var has_seen_hint = false
  for _ in 0..each(1, 2) {
    (tab, button) = (tabs[each(0, 1)], each("Hint", "Restart"))
    ask_for(tab, button, is_by_key)
    expect (tab.count(css(".hint")) > 0) == (button == "Hint")
    if button == "Hint" { has_seen_hint = true }
  }

  ask_for(tabs[0], "Undo", is_by_key)
  make_turns(tabs[0], "A>")
  expect lamps(tabs[0]) == if has_seen_hint { "1 of 3 lamps" } else { "3 of 3 lamps" }
}

test "the old game is dropped when the new attempt seals the town" {
  tab = open_muted(1)
  make_turns(tab, "B< B<")
  tab.click("Restart")
  make_turns(tab, "B> A>")
  for _ in 0..2 { tab.click("Undo") }
  expect turn_count(tab) == 0 and tab.is_disabled("Undo")
}

test "only a game of at least one turn takes the old game's place" {
  tab = open_muted(2)
  make_turns(tab, "A< B> B>")
  tab.click("Restart")
  make_turns(tab, "A>")
  for _ in 0..2 { tab.press("r") }
  tab.click("Undo")
  expect turn_count(tab) == 1
  tab.click("Undo")
  expect turn_count(tab) == 0 and tab.is_disabled("Undo")
}

test "a sealed game comes back in another tab, with its own hint" {
  (first, second) = (open_muted(1), open_tab("/"))
  first.click("Hint")
  make_turns(first, "B> A>")
  first.click("Restart")
  second.click("Undo")
  expect message(second)
    == "The earlier game is back. Sealed in 2 turns. Do it without a hint to earn a second lamp."
  expect turn_count(first) == 2
}
