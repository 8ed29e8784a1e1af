// The river towns as places: their links, their saves, and the way from one to the next.
import test_tabs { open_tab }
import ./helpers {
  choose_town, damage_warning, lamps, make_turns, open_muted, open_page, partly_lost_warning,
  position, spelled, tally, total, town_label, turn_count,
}
import ./rules/atlas { river }

with test_tabs

test "a river town has its own game, put-aside game and lamps, which count in the total" {
  tab = open_muted(1)
  make_turns(tab, "B> A>")
  tab.visit("/?town=r1")
  make_turns(tab, "C> A> D>")
  tab.click("Restart")
  tab.visit("/")
  expect town_label(tab) == "Town R1" and turn_count(tab) == 0
  tab.click("Undo")
  expect turn_count(tab) == 3
  make_turns(tab, "B< A>")
  expect lamps(tab) == "3 of 3 lamps"
  expect total(tab) == "6 lamps lit"
  choose_town(tab, "Doorstep")
  expect tally(tab) == ["0 of 1", "2", "2"]
}

test "Next leads from town 18 to R1, on through the river towns, and from the last to town 1" {
  set_time_limit(3m)
  (town, next) = each((18, "R1"), (river(1), "R2"), (river(6), "R7"), (river(999_999), "1"))
  tab = open_muted(town)
  make_turns(tab, spelled(atlas.place(town).town().solution))
  tab.click("Next")
  expect town_label(tab) == "Town {next}" and tab.address().ends_with("?town={next.lower_ascii()}")
}

test "two tabs in a river town show the same game, and leave the town of that number alone" {
  (first, second, plain) = (open_muted(river(2)), open_tab("/?town=r2"), open_tab("/?town=2"))
  make_turns(first, "A> D> A>")
  expect turn_count(second) == 3 and position(second) == position(first)
  expect turn_count(plain) == 0
}

// It's written out, so that a change to the river towns' ids can't go unnoticed.
test "a river town's damaged entry costs only itself, as does one for a river town that isn't there" {
  junk = each("[1000000002,4]", "[1000000000,3]", "[1001000000,3]", "[1000002,3]")
  attempts = `[[1000000001,{"turns":[{"stone":2,"way":"clockwise"}],"is_hinted":false}]]`
  save = `{"town":1000000001,"attempts":` + attempts + `,"lamps":[[1000000001,2],` + junk + "]}"
  tab = open_page("/", save: save)
  expect town_label(tab) == "Town R1" and turn_count(tab) == 1 and lamps(tab) == "2 of 3 lamps"
  expect damage_warning(tab) == partly_lost_warning
  expect total(tab) == "2 lamps lit"
}
