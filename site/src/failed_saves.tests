// What becomes of a save that there was no room for.
import test_tabs { css, open_tab }
import ./helpers {
  choose_town, lamps, make_turns, open_muted, tally, total, turn_count, warns_of_failure,
}

with test_tabs

test "a tab goes on saving after one failure, though another tab has saved meanwhile" {
  tab = open_muted(1)
  tab.set_storage_full(true)
  make_turns(tab, "B>")
  expect warns_of_failure(tab)
  tab.set_storage_full(false)
  open_tab("/?town=3").close()
  tab.click("Dismiss")
  make_turns(tab, "A>")
  tab.click("Next")
  make_turns(tab, "A< B> B> C>")
  tab.reload()
  expect tally(tab) == ["0 of 3", "4", "4"] and total(tab) == "6 lamps lit"
  choose_town(tab, "Doorstep")
  expect tally(tab) == ["0 of 1", "2", "2"]
}

test "each failure warns but play goes on, and the next save keeps both tabs' games" {
  tab = open_muted(1)
  tab.set_storage_full(true)
  make_turns(tab, "B>")
  if each(true, false) {
    tab.click("Dismiss")
    expect not warns_of_failure(tab)
  }

  make_turns(tab, "A>")
  expect warns_of_failure(tab)
  expect tab.count(css(".rooms.lit")) == 1 and tally(tab) == ["0 of 1", "2", "2"]
  tab.set_storage_full(false)
  make_turns(open_tab("/?town=2"), "A< B> B> C>")
  tab.click("Next")
  expect tally(tab) == ["0 of 3", "4", "4"] and lamps(tab) == "3 of 3 lamps"
  expect not warns_of_failure(tab)
  tab.reload()
  choose_town(tab, "Doorstep")
  expect tally(tab) == ["0 of 1", "2", "2"] and total(tab) == "6 lamps lit"
}

test "the sound's switch is a save like any other" {
  tab = open_muted(1)
  tab.set_storage_full(true)
  make_turns(tab, "B> A>")
  for _ in 0..3 {
    tab.click("Dismiss")
    tab.click("Sound")
    expect warns_of_failure(tab)
  }

  tab.set_storage_full(false)
  is_switched_back = each(true, false)
  tab.click(if is_switched_back { "Sound" } else { "Next" })
  expect not warns_of_failure(tab)
  tab.reload()
  expect tab.attribute("Sound", "aria-pressed") == "{not is_switched_back}"
  expect total(tab) == "3 lamps lit"
}

test "turns that there was no room to save stay on the screen when another tab saves" {
  (full, other) = (open_tab("/?town=2"), open_tab("/?town=1"))
  full.set_storage_full(true)
  make_turns(full, "A< B>")
  full.set_storage_full(false)
  make_turns(other, "B>")
  expect turn_count(full) == 2
}

test "a game that there was no room to put aside still comes back, even after another tab saves" {
  (full, other) = (open_muted(2), open_tab("/?town=1"))
  make_turns(full, "A<")
  full.set_storage_full(true)
  make_turns(full, "B> B>")
  full.click("Restart")
  make_turns(full, "A>")
  if each(false, true) {
    full.set_storage_full(false)
    make_turns(other, "B>")
  }

  for _ in 0..2 { full.click("Undo") }
  expect turn_count(full) == 3
}

test "of two games in one town, the later save's stands, with the best lamps" {
  (tab, other) = (open_muted(1), open_tab("/?town=1"))
  tab.set_storage_full(true)
  make_turns(tab, "B<")
  tab.set_storage_full(false)
  make_turns(other, "B> A>")
  expect turn_count(tab) == 1 and lamps(tab) == "3 of 3 lamps"
  make_turns(tab, "B< B<")
  expect turn_count(other) == 3 and lamps(other) == "3 of 3 lamps"
  other.click("Undo")
  expect turn_count(tab) == 2
}

test "a visit that couldn't be saved doesn't replace a game that's been played there since" {
  (tab, other) = (open_muted(1), open_tab("/?town=2"))
  tab.set_storage_full(true)
  make_turns(tab, "B>")
  choose_town(tab, "Three Sisters")
  tab.press("r")
  tab.set_storage_full(false)
  make_turns(other, "A< B>")
  expect turn_count(tab) == 2
  choose_town(tab, "Doorstep")
  other.reload()
  expect turn_count(tab) == 1 and turn_count(other) == 2
}
