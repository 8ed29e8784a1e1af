import json
import test_tabs { css, open_tab }
import ./helpers {
  choose_town, lamps, make_turns, message, open_muted, open_page, position, scoops, spelled, tally,
  turn_count,
}
import ./rules/progress { Progress }

with test_tabs

test "lamps are earned for sealing, for doing it unaided and for the fewest turns, and are kept" {
  tab = open_tab("/")
  expect lamps(tab) == "0 of 3 lamps"
  tab.click("Hint")
  make_turns(tab, "B> A>")
  expect message(tab) == "Sealed in 2 turns. Do it without a hint to earn a second lamp."
  expect lamps(tab) == "1 of 3 lamps" and tab.count(css(".lamps .lit")) == 1
  tab.click("Restart")
  make_turns(tab, "B< B< B< A>")
  expect message(tab) == "Sealed in 4 turns. Do it in 2 to earn the third lamp."
  expect lamps(tab) == "2 of 3 lamps"
  tab.click("Restart")
  make_turns(tab, "B> A<")
  expect message(tab) == "Sealed in 2 turns, the fewest there can be. Sleep well."
  tab.click("Restart")
  make_turns(tab, "B< B< B< A>")
  expect lamps(tab) == "3 of 3 lamps"
}

test "a reload keeps the town, the position, the turns to undo, and that a hint was taken" {
  tab = open_tab("/")
  tab.click("Hint")
  tab.reload()
  make_turns(tab, "B> A>")
  expect lamps(tab) == "1 of 3 lamps"
  tab.click("Next")
  expect tab.address().ends_with("?town=2")
  make_turns(tab, "A<")
  tab.visit("/")
  expect tab.has_text(css("h2"), "Three Sisters") and scoops(tab, 0) == [:east, :south]
  tab.click("Undo")
  expect scoops(tab, 0) == [:south, :west] and tally(tab) == ["3 of 3", "0", "4"]
}

test "a long game comes back whole, after a reload and after a visit to another town" {
  set_time_limit(2m)
  tab = open_muted(18)
  solution = atlas.place(18).town().solution
  make_turns(tab, spelled(solution[..49]))
  left = position(tab)
  tab.reload()
  expect position(tab) == left and turn_count(tab) == 49
  choose_town(tab, "Doorstep")
  choose_town(tab, "Deep Well")
  expect position(tab) == left and turn_count(tab) == 49
  make_turns(tab, spelled(solution[49..]))
  expect lamps(tab) == "3 of 3 lamps"
}

// It's written out, so that a change to the key or the format can't go unnoticed.
test "a save from the first release is still read" {
  turns = `[{"stone":1,"way":"counterclockwise"},{"stone":1,"way":"counterclockwise"}]`
  attempts = `[[1,{"turns":` + turns + `,"is_hinted":true}]]`
  tab = open_page("/", save: `{"town":2,"attempts":` + attempts + `,"lamps":[[2,3]]}`)
  expect tab.has_text(css("h2"), "Three Sisters") and lamps(tab) == "3 of 3 lamps"
  choose_town(tab, "Doorstep")
  expect position(tab) == [[:east, :west], [:north]]
  make_turns(tab, "B< A>")
  expect message(tab) == "Sealed in 4 turns. Do it without a hint to earn a second lamp."
}

test "a double click on Next doesn't take a hint in the next town" {
  tab = open_tab("/")
  make_turns(tab, "B> A>")
  tab.double_click(css(".buttons button:last-of-type"))
  expect tab.has_text(css("h2"), "Three Sisters") and tab.count(css(".hint")) == 0
}

test "a link to a town that doesn't exist opens the first" {
  tab = open_tab("/?town={each("0", "-3", "x", "99999999999999999999")}")
  expect tab.has_text(css("h2"), "Doorstep")
}

test "turns in a save that the rules refuse are left out" {
  tab = open_tab("/")
  turns = [0, 7, -1, 1].map(stone => Turn { stone, way: :clockwise })
  var forged = Progress {}
  forged.record(1, Attempt { turns }, 0, :played_on)
  tab.store(:local, "progress", json.encode(forged))
  tab.reload()
  expect tally(tab) == ["1 of 1", "1", "2"] and scoops(tab, 1) == [:west]
}

test "two tabs keep each other's lamps" {
  first = open_tab("/?town=1")
  second = open_tab("/?town=2")
  make_turns(first, "B> A>")
  make_turns(second, "A<")
  second.visit("/?town=1")
  expect lamps(second) == "3 of 3 lamps"
  first.click("Next")
  expect turn_count(first) == 1
}

test "a worse game in another tab can't take a town's lamps away" {
  first = open_tab("/")
  second = open_tab("/")
  make_turns(first, "B> A>")
  second.click("Restart")
  second.click("Hint")
  make_turns(second, "B> A>")
  first.reload()
  expect lamps(first) == "3 of 3 lamps" and lamps(second) == "3 of 3 lamps"
  expect message(first) == "Sealed in 2 turns. Do it without a hint to earn a second lamp."
}

test "a tab that was left open doesn't erase a game that's been played in another" {
  (idle, busy) = (open_tab("/?town=2"), open_tab("/?town=2"))
  make_turns(busy, "A< B> B>")
  idle.click("Hint")
  busy.reload()
  expect turn_count(busy) == 3
  expect message(idle) == "Turn C clockwise. The shortest way from here takes 1 turn."
}

test "a save that can't be read doesn't stop the game" {
  tab = open_page("/", save: each("", "[", `{"lamps":[[1,4]]}`, `{"town":-1}`))
  expect tab.has_text(css("h2"), "Doorstep") and lamps(tab) == "0 of 3 lamps"
  make_turns(tab, "B> A>")
  expect lamps(tab) == "3 of 3 lamps"
}

test "a town can still be sealed when the browser has no room to save" {
  tab = open_tab("/")
  tab.set_storage_full(true)
  make_turns(tab, "B> A>")
  expect tab.count(css(".rooms.lit")) == 1 and tally(tab) == ["0 of 1", "2", "2"]
}

test "turns that there was no room to save stay on the screen when another tab saves" {
  (full, other) = (open_tab("/?town=2"), open_tab("/?town=1"))
  full.set_storage_full(true)
  make_turns(full, "A< B>")
  full.set_storage_full(false)
  make_turns(other, "B>")
  expect turn_count(full) == 2
}

test "a hint stays on the screen while another tab plays another town" {
  (hinted, other) = (open_tab("/?town=2"), open_tab("/?town=1"))
  hinted.click("Hint")
  make_turns(other, "B>")
  expect hinted.count(css(".hint")) == 1
}
