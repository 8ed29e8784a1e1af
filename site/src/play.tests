import test_tabs { css, open_tab }
import ./helpers { lamps, make_turns, message }

with test_tabs

test "lamps are earned for sealing, for doing it unaided and for the fewest turns, and are kept" {
  tab = open_tab("/")
  expect lamps(tab) == "0 of 3 lamps"
  tab.click("Hint")
  make_turns(tab, "B> A>")
  expect message(tab) == "Sealed in 2 turns. Do it without a hint to earn a second lamp."
  expect lamps(tab) == "1 of 3 lamps" and tab.count(css(".lamps .lit")) == 1
  tab.click("Restart")
  make_turns(tab, "B< B< B< A>")
  expect message(tab) == "Sealed in 4 turns. Do it in 2 to earn the third lamp."
  expect lamps(tab) == "2 of 3 lamps"
  tab.click("Restart")
  make_turns(tab, "B> A<")
  expect message(tab) == "Sealed in 2 turns, the fewest there can be. Sleep well."
  tab.click("Restart")
  make_turns(tab, "B< B< B< A>")
  expect lamps(tab) == "3 of 3 lamps"
}

test "a double click on Next doesn't take a hint in the next town" {
  tab = open_tab("/")
  make_turns(tab, "B> A>")
  tab.double_click(css(".buttons button:last-of-type"))
  expect tab.has_text(css("h2"), "Three Sisters") and tab.count(css(".hint")) == 0
}
