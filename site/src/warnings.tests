import test_tabs { BrowserTab, css, open_blank_tab, wait }
import ./helpers { make_turns, tally }

with test_tabs

const unsaved = "Your changes couldn't be saved on this device."

fn open_full(town: Int, save: Str?) -> BrowserTab {
  tab = open_blank_tab()
  tab.resize(360, 640)
  tab.store(:local, "progress", save)
  tab.visit("/?town={town}")
  tab.set_storage_full(true)
  tab
}

test "on a phone with full storage, Undo can be pressed without dismissing the notice" {
  tab = open_full(1, none)
  make_turns(tab, "B>")
  expect tab.is_visible(unsaved)
  expect not tab.bounding_box("Dismiss").overlaps(tab.bounding_box(css(".buttons")))
  tab.click("Undo")
  expect tally(tab)[1] == "0"
}
