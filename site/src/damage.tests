// Saves that can't be read, in part or at all.
import test_tabs { BrowserTab, css, open_blank_tab }
import ./helpers { choose_town, lamps, make_turns, tally }

with test_tabs

const partly_lost = "Some saved progress couldn't be read. The rest has been kept."
const all_lost = "Your saved progress couldn't be read, so the game starts afresh."

fn open_with(save: Str?) -> BrowserTab {
  tab = open_blank_tab()
  tab.store(:local, "sound", "false")
  tab.store(:local, "progress", save)
  tab.visit("/")
  tab
}

fn warning(tab: BrowserTab) -> Text { tab.texts(css(".damage")).join("") }

// The lamps that the map shows for the first three towns, as in "321".
fn lamps_on_map(tab: BrowserTab) -> Text {
  tab.click("Towns")
  var counts = ""
  for town in 1..=3 {
    counts.add("{tab.count(css(".towns:first-of-type .town:nth-child({town}) .lit"))}")
  }

  tab.click("Close")
  counts
}

test "one unreadable turn costs only that town's game, and the player is told" {
  save = `{"town":2,"attempts":[[2,{"turns":[{"stone":0,"way":"counterclockwise"}],`
    + `"is_hinted":true}],[3,{"turns":[{"stone":0,"way":"sideways"}],"is_hinted":false}]],`
    + `"lamps":[[1,3],[2,2],[3,1]]}`
  tab = open_with(save)
  expect tab.has_text(css("h2"), "Three Sisters") and tally(tab) == ["2 of 3", "1", "4"]
  expect warning(tab) == partly_lost and lamps_on_map(tab) == "321"
  make_turns(tab, "B>")
  tab.reload()
  expect tally(tab)[1] == "2" and warning(tab) == "" and lamps_on_map(tab) == "321"
  expect tab.stored(:local, "progress.unread") == save
  tab.visit("/?town=3")
  expect tally(tab)[1] == "0"
}

test "four lamps in one town cost no other town its lamps" {
  tab = open_with(`{"town":2,"attempts":[],"lamps":[[1,4],[2,3]]}`)
  expect tab.has_text(css("h2"), "Three Sisters") and lamps(tab) == "3 of 3 lamps"
  expect warning(tab) == partly_lost and lamps_on_map(tab) == "030"
}

test "a save that can't be split into entries starts afresh, and the player is told" {
  save = each("[", "", "7", "null", `{"town":2,"lamps":[[1,3]`)
  tab = open_with(save)
  expect tab.has_text(css("h2"), "Doorstep")
  expect warning(tab) == all_lost and lamps_on_map(tab) == "000"
  choose_town(tab, "Three Sisters")
  tab.reload()
  expect warning(tab) == "" and tab.stored(:local, "progress.unread") == save
}

test "a first visit has no warning, and nor has a good save from an earlier version" {
  old_save = `{"town":2,"attempts":[[2,{"turns":[],"is_hinted":true}]],"lamps":[[1,3]]}`
  expect warning(open_with(if each(true, false) { old_save } else { none })) == ""
}
