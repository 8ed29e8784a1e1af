// What a good save keeps, through reloads and visits to other towns.
import test_tabs { css, open_tab }
import ./helpers {
  choose_town, lamps, make_turns, message, open_muted, open_page, open_tunnels, position, scoops,
  spelled, tally, turn_count,
}
import ./rules/atlas

with test_tabs

test "a reload keeps the town, the position, the turns to undo, and that a hint was taken" {
  tab = open_tab("/")
  tab.click("Hint")
  tab.reload()
  make_turns(tab, "B> A>")
  expect lamps(tab) == "1 of 3 lamps"
  tab.click("Next")
  expect tab.address().ends_with("?town=2")
  make_turns(tab, "A<")
  tab.visit("/")
  expect tab.has_text(css("h2"), "Three Sisters") and scoops(tab, 0) == [:east, :south]
  tab.click("Undo")
  expect scoops(tab, 0) == [:south, :west] and tally(tab) == ["3 of 3", "0", "4"]
}

test "choosing the same town on the map keeps its game, and clears a hint but still counts it" {
  tab = open_muted(2)
  make_turns(tab, "A<")
  tab.click("Hint")
  expect tab.count(css(".hint")) == 1 and message(tab).starts_with("Turn B clockwise.")
  choose_town(tab, "Three Sisters")
  expect turn_count(tab) == 1 and tab.count(css(".hint")) == 0
  expect message(tab) == "Find the one stone that is free, and work outward from it."
  make_turns(tab, "B> B> C>")
  expect open_tunnels(tab) == "0 of 3" and lamps(tab) == "1 of 3 lamps"
}

test "a long game comes back whole, after a reload and after a visit to another town" {
  set_time_limit(2m)
  tab = open_muted(18)
  solution = atlas.place(18).town().solution
  make_turns(tab, spelled(solution[..49]))
  left = position(tab)
  tab.reload()
  expect position(tab) == left and turn_count(tab) == 49
  choose_town(tab, "Doorstep")
  choose_town(tab, "Deep Well")
  expect position(tab) == left and turn_count(tab) == 49
  make_turns(tab, spelled(solution[49..]))
  expect lamps(tab) == "3 of 3 lamps"
}

// It's written out, so that a change to the key or the format can't go unnoticed.
test "a save from the first release is still read" {
  turns = `[{"stone":1,"way":"counterclockwise"},{"stone":1,"way":"counterclockwise"}]`
  attempts = `[[1,{"turns":` + turns + `,"is_hinted":true}]]`
  tab = open_page("/", save: `{"town":2,"attempts":` + attempts + `,"lamps":[[2,3]]}`)
  expect tab.has_text(css("h2"), "Three Sisters") and lamps(tab) == "3 of 3 lamps"
  choose_town(tab, "Doorstep")
  expect position(tab) == [[:east, :west], [:north]]
  make_turns(tab, "B< A>")
  expect message(tab) == "Sealed in 4 turns. Do it without a hint to earn a second lamp."
}

test "sound stays off once it's turned off" {
  tab = open_tab("/")
  expect tab.attribute("Sound", "aria-pressed") == "true"
  tab.click("Sound")
  tab.reload()
  expect tab.attribute("Sound", "aria-pressed") == "false"
  tab.press("m")
  expect tab.attribute("Sound", "aria-pressed") == "true"
}
