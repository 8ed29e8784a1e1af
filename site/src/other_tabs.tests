// Two tabs that are open at once, while there's room to save.
import test_tabs { css, open_tab }
import ./helpers { lamps, make_turns, message, open_muted, position, turn_count }
import ./rules/atlas { river }

with test_tabs

test "two tabs keep each other's lamps" {
  first = open_tab("/?town=1")
  second = open_tab("/?town=2")
  make_turns(first, "B> A>")
  make_turns(second, "A<")
  second.visit("/?town=1")
  expect lamps(second) == "3 of 3 lamps"
  first.click("Next")
  expect turn_count(first) == 1
}

test "a worse game in another tab can't take a town's lamps away" {
  first = open_tab("/")
  second = open_tab("/")
  make_turns(first, "B> A>")
  second.click("Restart")
  second.click("Hint")
  make_turns(second, "B> A>")
  first.reload()
  expect lamps(first) == "3 of 3 lamps" and lamps(second) == "3 of 3 lamps"
  expect message(first) == "Sealed in 2 turns. Do it without a hint to earn a second lamp."
}

test "a tab that was left open doesn't erase a game that's been played in another" {
  (idle, busy) = (open_tab("/?town=2"), open_tab("/?town=2"))
  make_turns(busy, "A< B> B>")
  idle.click("Hint")
  busy.reload()
  expect turn_count(busy) == 3
  expect message(idle) == "Turn C clockwise. The shortest way from here takes 1 turn."
}

test "a hint stays on the screen while another tab plays another town" {
  (hinted, other) = (open_tab("/?town=2"), open_tab("/?town=1"))
  hinted.click("Hint")
  make_turns(other, "B>")
  expect hinted.count(css(".hint")) == 1
}

test "two tabs in a river town show the same game, and leave the town of that number alone" {
  (first, second, plain) = (open_muted(river(2)), open_tab("/?town=r2"), open_tab("/?town=2"))
  make_turns(first, "A> D> A>")
  expect turn_count(second) == 3 and position(second) == position(first)
  expect turn_count(plain) == 0
}

test "the sound's switch in either tab is the switch for both" {
  tabs = [open_tab("/?town=1"), open_tab("/?town=2")]
  for (switched, is_on) in [(0, false), (1, true)] {
    tabs[switched].press("m")
    expect tabs.all(tab => tab.attribute("Sound", "aria-pressed") == "{is_on}")
  }
}
