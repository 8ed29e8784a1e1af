// The game that Restart puts aside, and Undo brings back.
import test_tabs { open_tab }
import ./helpers {
  choose_town, lamps, make_turns, message, open_muted, position, spelled, turn_count,
}
import ./rules/atlas

with test_tabs

test "a long game outlasts a stray Restart, a stray turn and a reload" {
  set_time_limit(2m)
  tab = open_muted(18)
  solution = atlas.place(18).town().solution
  make_turns(tab, spelled(solution[..49]))
  left = position(tab)
  tab.click("Restart")
  make_turns(tab, spelled(solution[..1]))
  tab.reload()
  for _ in 0..2 { tab.click("Undo") }
  expect position(tab) == left and turn_count(tab) == 49
  make_turns(tab, spelled(solution[49..]))
  expect lamps(tab) == "3 of 3 lamps"
}

test "a game stays aside in its own town, and the panel says when it's back" {
  tab = open_muted(2)
  make_turns(tab, "A< B> B>")
  tab.click("Restart")
  tab.reload()
  choose_town(tab, "Doorstep")
  expect tab.is_disabled("Undo")
  choose_town(tab, "Three Sisters")
  tab.click("Undo")
  expect turn_count(tab) == 3 and message(tab) == "The earlier game is back."
  make_turns(tab, "C>")
  expect message(tab) == "Sealed in 4 turns, the fewest there can be. Sleep well."
  expect lamps(tab) == "3 of 3 lamps"
}

test "Undo takes back the new attempt first, whose hint counts against the old game" {
  tab = open_muted(2)
  make_turns(tab, "A< B> B>")
  tab.click("Restart")
  make_turns(tab, "A>")
  takes_hint = each(true, false)
  if takes_hint { tab.click("Hint") }
  tab.reload()
  tab.click("Undo")
  expect turn_count(tab) == 0
  tab.click("Undo")
  expect turn_count(tab) == 3
  make_turns(tab, "C>")
  expect lamps(tab) == if takes_hint { "1 of 3 lamps" } else { "3 of 3 lamps" }
}

test "the old game is dropped when the new attempt seals the town" {
  tab = open_muted(1)
  make_turns(tab, "B< B<")
  tab.click("Restart")
  make_turns(tab, "B> A>")
  for _ in 0..2 { tab.click("Undo") }
  expect turn_count(tab) == 0 and tab.is_disabled("Undo")
}

test "only a game of at least one turn takes the old game's place" {
  tab = open_muted(2)
  make_turns(tab, "A< B> B>")
  tab.click("Restart")
  make_turns(tab, "A>")
  for _ in 0..2 { tab.press("r") }
  tab.click("Undo")
  expect turn_count(tab) == 1
  tab.click("Undo")
  expect turn_count(tab) == 0 and tab.is_disabled("Undo")
}

test "a sealed game comes back in another tab, with its own hint" {
  (first, second) = (open_muted(1), open_tab("/"))
  first.click("Hint")
  make_turns(first, "B> A>")
  first.click("Restart")
  second.click("Undo")
  expect message(second)
    == "The earlier game is back. Sealed in 2 turns. Do it without a hint to earn a second lamp."
  expect turn_count(first) == 2
}

test "a game that there was no room to put aside still comes back, even after another tab saves" {
  (full, other) = (open_muted(2), open_tab("/?town=1"))
  make_turns(full, "A<")
  full.set_storage_full(true)
  make_turns(full, "B> B>")
  full.click("Restart")
  make_turns(full, "A>")
  if each(false, true) {
    full.set_storage_full(false)
    make_turns(other, "B>")
  }

  for _ in 0..2 { full.click("Undo") }
  expect turn_count(full) == 3
}
