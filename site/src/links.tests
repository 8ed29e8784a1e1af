// Opening the page by a link to a town, or to one that doesn't exist.
import test_tabs { css, open_tab }
import ./helpers {
  all_lost_warning, damage_warning, fewest_turns, lamps, make_turns, message, open_muted, open_page,
  open_with, partly_lost_warning, tally, total, town_label, turn_count,
}
import ./rules/atlas { river }

with test_tabs

test "a good link makes its town the last one played, even before a turn" {
  (link, name) = each(("r2", "Eel Trap"), ("R2", "Eel Trap"), ("5", "Dovecote"))
  tab = open_tab("/?town={link}")
  expect not message(tab).contains("no such town")
  tab.visit("/")
  expect tab.has_text(css("h2"), name) and not message(tab).contains("no such town")
}

test "a link may have leading zeros, and Next goes on from a dug town to the next number" {
  set_time_limit(2m)
  tab = open_with(none, address: "/?town=019")
  expect town_label(tab) == "Town 19" and tab.has_text(css("h2"), "Juniper Cellar")
  expect fewest_turns(tab) == 15
  make_turns(tab, "B> B> F> E< B> A> D< C< D> A> B< E> B> A> F>")
  tab.press("n")
  expect town_label(tab) == "Town 20" and tab.has_text(css("h2"), "Moth Stair")
  expect tab.address().ends_with("/?town=20") and tally(tab) == ["3 of 5", "0", "13"]
}

test "a link to a town that doesn't exist says so, and shows the last town or else the first" {
  set_time_limit(2m)
  link = each("r0", "r1000000", "0", "-3", "x", "well", "", "1000000", "{river(1)}", "9".repeat(20))
  (label, name, free_turn, saying) = each(
    (
      "1",
      "Doorstep",
      "B>",
      "Cover the tunnel. A stone turns only while its neighbors face it with a scoop.",
    ),
    ("R2", "Eel Trap", "A>", "A crossed rope turns its two stones opposite ways."),
  )
  if label == "R2" { open_muted(river(2)).close() }
  tab = open_with(none, address: "/?town={link}")
  expect town_label(tab) == "Town {label}" and tab.has_text(css("h2"), name)
  expect tab.address().ends_with("/?town={label.lower_ascii()}")
  expect message(tab) == "There's no such town, so here is {name} instead."
  expect damage_warning(tab) == ""
  if each(true, false) { tab.reload() } else { make_turns(tab, free_turn) }
  expect message(tab) == saying
}

test "a link keeps its town's game, its hint and the game that was put aside" {
  tab = open_muted(river(1))
  make_turns(tab, "C> A> D>")
  for button in ["Restart", "Hint"] { tab.click(button) }
  make_turns(tab, "C<")
  for link in ["2", "r1"] { tab.visit("/?town={link}") }
  expect turn_count(tab) == 1
  for _ in 0..2 { tab.click("Undo") }
  make_turns(tab, "B< A>")
  expect lamps(tab) == "1 of 3 lamps"
}

test "a link doesn't hide that the save was damaged, and still makes its town the last" {
  (save, told, lit) =
    each(("[", all_lost_warning, 0), (`{"lamps":[[1,4],[2,3]]}`, partly_lost_warning, 3))
  tab = open_with(save, address: "/?town=r2")
  expect town_label(tab) == "Town R2" and damage_warning(tab) == told
  expect tab.stored(:local, "progress.unread") == save
  if each(true, false) { tab.visit("/") } else { make_turns(tab, "A>") }
  expect town_label(tab) == "Town R2" and damage_warning(tab) == ""
  expect total(tab) == "{lit} lamps lit"
}

test "the damage that a link found is reported until progress is next saved" {
  tab = open_with("[", address: "/?town=1")
  for _ in 0..2 { tab.press("m") }
  expect damage_warning(tab) == all_lost_warning
  tab.set_storage_full(true)
  make_turns(tab, "B>")
  expect damage_warning(tab) == all_lost_warning
  tab.set_storage_full(false)
  tab.press(each("m", "h"))
  expect damage_warning(tab) == ""
}

test "a bad link and a damaged save are each reported" {
  tab = open_with("[", address: "/?town=well")
  expect message(tab) == "There's no such town, so here is Doorstep instead."
  expect damage_warning(tab) == all_lost_warning and tab.address().ends_with("/?town=1")
}

test "a link opens its town when there's no room to save" {
  tab = open_page("/?town=r2", save: "[", is_full: true)
  expect tally(tab) == ["3 of 3", "0", "8"] and damage_warning(tab) == all_lost_warning
}
