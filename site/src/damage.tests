// Saves that can't be read, in part or at all.
import json
import test_tabs { BrowserTab, css, open_tab }
import ./helpers {
  all_lost_warning, choose_town, damage_warning, lamps, make_turns, open_muted, open_page,
  open_with, partly_lost_warning, scoops, tally, total, town_label, turn_count,
}
import ./rules/progress { Attempt, Progress }
import ./rules/samples { clockwise }

with test_tabs

// The lamps that the map shows for the first three towns, as in "321".
fn lamps_on_map(tab: BrowserTab) -> Text {
  tab.click("Towns")
  var counts = ""
  for town in 1..=3 {
    counts.add("{tab.count(css(".towns:first-of-type .town:nth-child({town}) .lit"))}")
  }

  tab.click("Close")
  counts
}

test "one unreadable turn costs only that town's game, and the player is told" {
  save = `{"town":2,"attempts":[[2,{"turns":[{"stone":0,"way":"counterclockwise"}],`
    + `"is_hinted":true}],[3,{"turns":[{"stone":0,"way":"sideways"}],"is_hinted":false}]],`
    + `"lamps":[[1,3],[2,2],[3,1]]}`
  tab = open_with(save)
  expect tab.has_text(css("h2"), "Three Sisters") and tally(tab) == ["2 of 3", "1", "4"]
  expect damage_warning(tab) == partly_lost_warning and lamps_on_map(tab) == "321"
  make_turns(tab, "B>")
  tab.reload()
  expect turn_count(tab) == 2 and damage_warning(tab) == "" and lamps_on_map(tab) == "321"
  expect tab.stored(:local, "progress.unread") == save
  tab.visit("/?town=3")
  expect turn_count(tab) == 0
}

test "four lamps in one town cost no other town its lamps" {
  tab = open_with(`{"town":2,"attempts":[],"lamps":[[1,4],[2,3]]}`)
  expect tab.has_text(css("h2"), "Three Sisters") and lamps(tab) == "3 of 3 lamps"
  expect damage_warning(tab) == partly_lost_warning and lamps_on_map(tab) == "030"
}

test "a null in place of the games is damage, and the text is kept at the next save" {
  save = `{"town":2,"attempts":null,"lamps":[[1,3]]}`
  tab = open_with(save)
  expect town_label(tab) == "Town 2" and damage_warning(tab) == partly_lost_warning
  expect total(tab) == "3 lamps lit"
  make_turns(tab, "A<")
  expect damage_warning(tab) == "" and tab.stored(:local, "progress.unread") == save
}

test "three damaged entries cost none of the good ones beside them" {
  attempts = `[[1,{"turns":[{"stone":1,"way":"clockwise"}]}],[2,7]]`
  tab = open_with(`{"town":0,"attempts":` + attempts + `,"lamps":[[2,9],[3,2]]}`)
  expect town_label(tab) == "Town 1" and turn_count(tab) == 1
  expect damage_warning(tab) == partly_lost_warning and total(tab) == "2 lamps lit"
  make_turns(tab, "A>")
  tab.reload()
  expect damage_warning(tab) == "" and total(tab) == "5 lamps lit"
}

test "a save with no entry that can be read starts afresh, and the player is told" {
  save = each("[", "", "7", "null", `{"town":2,"lamps":[[1,3]`, `{"lamps":[[1,4]]}`, `{"town":-1}`)
  tab = open_with(save)
  expect tab.has_text(css("h2"), "Doorstep") and lamps(tab) == "0 of 3 lamps"
  expect damage_warning(tab) == all_lost_warning and lamps_on_map(tab) == "000"
  if each(true, false) {
    choose_town(tab, "Three Sisters")
  } else {
    make_turns(tab, "B> A>")
    expect lamps(tab) == "3 of 3 lamps"
  }

  tab.reload()
  expect damage_warning(tab) == "" and tab.stored(:local, "progress.unread") == save
}

// It's written out, so that a change to the river towns' ids can't go unnoticed.
test "a river town's damaged entry costs only itself, as does one for a river town that isn't there" {
  junk = each("[1000000002,4]", "[1000000000,3]", "[1001000000,3]", "[1000002,3]")
  attempts = `[[1000000001,{"turns":[{"stone":2,"way":"clockwise"}],"is_hinted":false}]]`
  save = `{"town":1000000001,"attempts":` + attempts + `,"lamps":[[1000000001,2],` + junk + "]}"
  tab = open_page("/", save: save)
  expect town_label(tab) == "Town R1" and turn_count(tab) == 1 and lamps(tab) == "2 of 3 lamps"
  expect damage_warning(tab) == partly_lost_warning
  expect total(tab) == "2 lamps lit"
}

test "turns in a save that the rules refuse are left out" {
  tab = open_tab("/")
  turns = [0, 7, -1, 1].map(stone => clockwise(stone))
  var forged = Progress {}
  forged.record(1, Attempt { turns }, 0, :played_on)
  tab.store(:local, "progress", json.encode(forged))
  tab.reload()
  expect tally(tab) == ["1 of 1", "1", "2"] and scoops(tab, 1) == [:west]
}

test "a visit to a sealed town lights the lamps that a damaged save had lost" {
  turns = `[{"stone":1,"way":"clockwise"},{"stone":0,"way":"clockwise"}]`
  save = `{"town":2,"attempts":[[1,{"turns":` + turns + `}]],"lamps":[[1,4]]}`
  is_linked = each(true, false)
  tab = open_with(save, address: if is_linked { "/?town=1" } else { "/" })
  if not is_linked { choose_town(tab, "Doorstep") }
  expect lamps(tab) == "3 of 3 lamps"
  tab.click("Next")
  tab.reload()
  expect total(tab) == "3 lamps lit"
}

test "a first visit has no warning, and nor has a good save from an earlier version" {
  old_save = `{"town":2,"attempts":[[2,{"turns":[],"is_hinted":true}]],"lamps":[[1,3]]}`
  expect damage_warning(open_with(if each(true, false) { old_save } else { none })) == ""
}

// The last town, and then two each of games, games put aside and lamps.
const good_entries: List<Text> = [
  "2",
  `[1,{"turns":[{"stone":1,"way":"clockwise"}],"is_hinted":true}]`,
  `[2,{"turns":[{"stone":0,"way":"clockwise"}],"is_hinted":false}]`,
  `[1,{"turns":[{"stone":1,"way":"counterclockwise"}],"is_hinted":true}]`,
  `[2,{"turns":[{"stone":0,"way":"counterclockwise"}],"is_hinted":true}]`,
  "[1,3]",
  "[2,1]",
]

// An empty entry is left out.
fn save_with(at: Int, entry: Str) -> Text {
  var entries = good_entries
  entries[at] = entry
  lists = entries[1..].chunks(2).map(pair => pair.filter(it => not it.is_empty()).join(","))
  town = if entries[0].is_empty() { "" } else { `"town":` + entries[0] + "," }
  "\{{town}\"attempts\":[{lists[0]}],\"put_aside\":[{lists[1]}],\"lamps\":[{lists[2]}]}"
}

fn stored_progress(tab: BrowserTab) -> Progress {
  json.try_decode<Progress>(tab.stored(:local, "progress") else "") else panic("it's still damaged")
}

// Both show the same game and, once they've saved, hold the same progress.
fn expect_same_progress(damaged: BrowserTab, good: BrowserTab) {
  shown = css(".panel :is(h2, dd, button:enabled)")
  expect damaged.texts(shown) == good.texts(shown) and lamps(damaged) == lamps(good)
  text = damaged.stored(:local, "progress")

  // A second damaged text is kept beside the first.
  is_second = damaged.stored(:local, "progress.unread") is not none
  kept_under = if is_second { "progress.unread.2" } else { "progress.unread" }
  for tab in [damaged, good] {
    // Nothing is written unless it has changed, and one of these changes any game.
    for key in ["h", "u"] { tab.press(key) }
  }

  expect stored_progress(damaged) == stored_progress(good)
  expect damaged.stored(:local, kept_under) == text and damage_warning(damaged) == ""
}

test "a save with any one entry damaged opens just as it would without that entry" {
  set_time_limit(2m)
  at = each(0..good_entries.size)
  junk = each("null", "-1", `"x"`, "[2]", "[2,4]", "[0,3]", `[2,{"turns":[1],"turns":7}]`)
  (damaged, good) = (open_with(save_with(at, junk)), open_with(save_with(at, ""), browser: "good"))
  expect damage_warning(damaged) == partly_lost_warning and damage_warning(good) == ""
  expect_same_progress(damaged, good)
}

test "the same goes for damage that's done while the page is open, whether or not it hears" {
  set_time_limit(2m)
  damaged = open_with(each("\{}", "["))
  good = open_with("\{}", browser: "good")
  at = each(1, 4, 5)
  is_heard = each(true, false)

  // A tab that has missed a save writes over its own town's game, whether or not there's damage.
  if not is_heard {
    for tab in [damaged, good] { tab.visit("/?town=3") }
  }

  damaged.store(:local, "progress", save_with(at, "[2]"), is_heard: is_heard)
  good.store(:local, "progress", save_with(at, ""), is_heard: is_heard)
  if is_heard { expect damage_warning(damaged) == partly_lost_warning }
  expect_same_progress(damaged, good)
}

test "a page that's open keeps the game that it had read before the damage" {
  tab = open_with(save_with(0, "2"))
  tab.store(:local, "progress", each("[", save_with(2, "[2]")))
  expect turn_count(tab) == 1
    and lamps_on_map(tab) == "310"
    and damage_warning(tab) == partly_lost_warning
}

test "a list of games that isn't a list costs neither the lamps nor the last town" {
  tab = open_with(`{"town":2,"attempts":7,"put_aside":{},"lamps":[[2,3]]}`)
  expect tab.has_text(css("h2"), "Three Sisters") and lamps_on_map(tab) == "030"
  expect damage_warning(tab) == partly_lost_warning
}

test "the good entries of a damaged save outlast a spell of full storage" {
  save = save_with(1, "[2]")
  tab = open_with(save)
  tab.set_storage_full(true)
  make_turns(tab, "A>")
  tab.click("Restart")
  choose_town(tab, "Doorstep")
  choose_town(tab, "Three Sisters")
  tab.click("Undo")
  expect turn_count(tab) == 2 and lamps_on_map(tab) == "310"
  tab.set_storage_full(false)
  make_turns(tab, "A>")
  tab.reload()
  expect turn_count(tab) == 3 and lamps_on_map(tab) == "310" and damage_warning(tab) == ""
  expect tab.stored(:local, "progress.unread") == save
}

test "a misspelled name for the lamps is damage, and its text is kept" {
  save = `{"town":2,"attempts":[],"lampr":[[1,3],[2,3]]}`
  tab = open_with(save)
  expect tab.has_text(css("h2"), "Three Sisters") and damage_warning(tab) == partly_lost_warning
  make_turns(tab, "A<")
  expect tab.stored(:local, "progress.unread") == save
  good = open_with(save.replace("lampr", "lamps"), browser: "good")
  expect damage_warning(good) == "" and total(good) == "6 lamps lit"
}

test "a misspelled name in one game costs just that game" {
  played = open_muted(1)
  make_turns(played, "B> A>")
  played.click("Next")
  make_turns(played, "A< B> B>")
  save = (played.stored(:local, "progress") else "").replace(`[2,{"turns"`, `[2,{"turnr"`)
  played.close()
  tab = open_with(save)
  expect damage_warning(tab) == partly_lost_warning and tally(tab) == ["3 of 3", "0", "4"]
  make_turns(tab, "A<")
  expect tab.stored(:local, "progress.unread") == save
  choose_town(tab, "Doorstep")
  expect tally(tab) == ["0 of 1", "2", "2"] and lamps(tab) == "3 of 3 lamps"
}

// The entry with one of its names changed, and with a stray name added to each of its objects.
fn misnamings(entry: Str) -> List<Text> {
  changed = ["turns", "stone", "way", "is_hinted"].map(name => entry.replace(name, "{name}x"))
  strays = [`"lamps":[],`, `"__proto__":null,`, `"":0,`]
  changed + strays.flat_map(stray => {
    [`"turns"`, `"stone"`].map(name => entry.replace(name, stray + name))
  })
}

test "any name that the page never writes in a game or a put-aside game costs just that entry" {
  set_time_limit(2m)
  at = each(2, 4)
  entries = misnamings(good_entries[at])
  damaged = open_with(save_with(at, entries[each(0..entries.size)]))
  expect damage_warning(damaged) == partly_lost_warning
  expect_same_progress(damaged, open_with(save_with(at, ""), browser: "good"))
}

test "any such name at the top costs just what's under it" {
  set_time_limit(2m)
  name = each("town", "attempts", "put_aside", "lamps", "spare")
  var good = json.parse(save_with(0, "2")).tree()
  var damaged = copy good
  _ = damaged.put(each("{name}x", "turns", "__proto__"), good.get(name) else :null)
  _ = damaged.remove(name)
  _ = good.remove(name)
  tab = open_with(damaged.json())
  expect damage_warning(tab) == partly_lost_warning
  expect_same_progress(tab, open_with(good.json(), browser: "good"))
}
