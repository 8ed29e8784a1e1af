// The river towns as places: what each keeps, and the way from one to the next.
import test_tabs
import ./helpers {
  choose_town, lamps, make_turns, open_muted, spelled, tally, total, town_label, turn_count,
}
import ./rules/atlas { river }

with test_tabs

test "a river town has its own game, put-aside game and lamps, which count in the total" {
  tab = open_muted(1)
  make_turns(tab, "B> A>")
  tab.visit("/?town=r1")
  make_turns(tab, "C> A> D>")
  tab.click("Restart")
  tab.visit("/")
  expect town_label(tab) == "Town R1" and turn_count(tab) == 0
  tab.click("Undo")
  expect turn_count(tab) == 3
  make_turns(tab, "B< A>")
  expect lamps(tab) == "3 of 3 lamps"
  expect total(tab) == "6 lamps lit"
  choose_town(tab, "Doorstep")
  expect tally(tab) == ["0 of 1", "2", "2"]
}

test "Next leads from town 18 to R1, on through the river towns, and from the last to town 1" {
  set_time_limit(3m)
  (town, next) = each((18, "R1"), (river(1), "R2"), (river(6), "R7"), (river(999_999), "1"))
  tab = open_muted(town)
  make_turns(tab, spelled(atlas.place(town).town().solution))
  tab.click("Next")
  expect town_label(tab) == "Town {next}" and tab.address().ends_with("?town={next.lower_ascii()}")
}
