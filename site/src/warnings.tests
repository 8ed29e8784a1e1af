// Where the warnings go on the screen. When they come is in damage.tests and failed_saves.tests.
import test_tabs { BrowserTab, css, wait }
import ./helpers {
  choose_town, failure_warning, link_to, make_turns, open_page, turn_count, warns_of_failure,
}

with test_tabs

// A phone whose storage fills up once the page is open.
fn open_full(town: Int, save: Str?) -> BrowserTab {
  tab = open_page(link_to(town), save: save, size: (360, 640))
  tab.set_storage_full(true)
  tab
}

test "on a phone with full storage, Undo can be pressed without dismissing the notice" {
  tab = open_full(1, none)
  make_turns(tab, "B>")
  expect warns_of_failure(tab)
  expect not tab.bounding_box("Dismiss").overlaps(tab.bounding_box(css(".buttons")))
  tab.click("Undo")
  expect turn_count(tab) == 0
}

test "no warning covers a button, a stone or the panel, alone or beside the other" {
  set_time_limit(3m)
  is_damaged = each(false, true)
  tab = open_full(each(1, 17, 18), if is_damaged { "[" } else { none })
  tab.press("h")
  expect warns_of_failure(tab)
  for (width, height) in [(1280, 650), (740, 360), (568, 260), (320, 568), (360, 640)] {
    tab.resize(width, height)
    warnings = tab.bounding_boxes(css("[role=alert]"))
    expect warnings.size == if is_damaged { 2 } else { 1 }
    for box in tab.bounding_boxes(css(".handle, header button, .panel")) {
      expect not warnings.any(warning => warning.overlaps(box))
    }
  }

  // On the phone, that takes no scrolling, and leaves the stones large enough to press.
  expect tab.bounding_box(css("main")).height <= 640.0
  expect tab.bounding_boxes(css(".handle")).all(stone => stone.width >= 40.0)
}

test "the word Dismiss has room in its button, and the notice doesn't lie over the map" {
  tab = open_full(1, none)
  tab.press("h")
  (word, button) = (tab.bounding_box(css("span", text: "Dismiss")), tab.bounding_box("Dismiss"))
  expect word.x - button.x >= 8.0 and button.width - word.width >= 16.0
  tab.click("Towns")
  wait(1s)
  expect tab.count(css("[role=alert]"), showing: failure_warning)
    == tab.count(css(".warnings [role=alert]"), showing: failure_warning)
}

test "a notice that a choice on the map brings up covers no button, and can be dismissed" {
  tab = open_full(1, none)
  choose_town(tab, "Three Sisters")
  expect not tab.bounding_box(css("[role=alert]")).overlaps(tab.bounding_box(css(".panel")))
  tab.click("Dismiss")
  expect not warns_of_failure(tab)
}
