// One game in one tab: its turns, refusals, hints and lamps, and how the page shows them.
import test_tabs { css, open_tab, wait }
import ./helpers {
  angles, lamps, make_turns, message, open_muted, open_page, scoops, tally, turn_count,
}

with test_tabs

test "a free stone turns either way, and a blocked one stays" {
  tab = open_tab("/")
  tab.press_in("Stone A", "right")
  expect scoops(tab, 0) == [:east, :west]
  tab.press_in("Stone B", "left")
  expect scoops(tab, 1) == [:east]
  tab.press_in("Stone B", "enter")
  expect scoops(tab, 1) == [:south]
}

test "a stone rolls to its notch, and is there at once if another starts to turn" {
  tab = open_tab("/")
  tab.press_in("Stone B", "right")
  wait(100ms)
  expect angles(tab)[0] == 0.0 and -90.0 < angles(tab)[1] < -5.0
  tab.press_in("Stone A", "left")
  expect angles(tab)[0] > 45.0 and angles(tab)[1] == 0.0
  wait(1s)
  expect angles(tab) == [0.0, 0.0]
}

test "stones don't roll for someone who has asked for less motion" {
  tab = open_page("/", reduces_motion: true)
  tab.press_in("Stone B", "right")
  expect angles(tab) == [0.0, 0.0] and turn_count(tab) == 1
}

test "a refused turn marks its blocker until a stone turns, and isn't counted" {
  tab = open_tab("/")
  tab.press_in("Stone A", "right")
  expect tab.texts(css(".message")) == ["Stone A won't turn. B has solid rock in its way."]
  expect tab.attribute(css(".blocker"), "transform") == "translate(80.00 0.00)"

  // The cross is on B's west side, toward A.
  expect tab.attribute(css(".blocker g"), "transform") == "rotate(270)"
  expect tally(tab) == ["1 of 1", "0", "2"]
  tab.press_in("Stone B", "right")
  expect tab.count(css(".blocker")) == 0 and tally(tab) == ["1 of 1", "1", "2"]
}

test "each stone is described for a screen reader" {
  tab = open_tab("/")
  expect tab.attribute("Stone A", "aria-description")
    == "Scoops face east and west. B is to the east. The tunnel to the west is open."
  expect tab.attribute("Stone B", "aria-description") == "Scoops face south. A is to the west."
}

test "the wind blows down a tunnel until solid rock covers it" {
  tab = open_tab("/")
  expect tab.count(css(".mouth.open")) == 1 and tab.count(css(".layer-chill .open")) == 1
  tab.press_in("Stone B", "right")
  tab.press_in("Stone A", "right")
  expect tab.count(css(".mouth")) == 1 and tab.count(css(".open")) == 0
}

test "the lamps come on when the last tunnel is covered" {
  tab = open_tab("/")
  tab.press_in("Stone B", "right")
  expect tab.attribute(css(".rooms"), "aria-label") == "The lamps are out"
  expect tab.count(css(".rooms.lit")) == 0
  tab.press_in("Stone A", "right")
  expect tab.attribute(css(".rooms.lit"), "aria-label") == "The lamps are lit"
}

test "a hint is for the position on the screen, and goes when that changes" {
  tab = open_tab("/")
  tab.press_in("Stone B", "right")
  tab.press_in("Stone B", "right")
  tab.click("Hint")
  expect tab.texts(css(".message"))
    == ["Turn B counterclockwise. The shortest way from here takes 2 turns."]
  expect tab.attribute(css(".hint"), "transform") == "translate(80.00 0.00)"
  expect tab.attribute(css(".hint .arrow"), "transform") == "scale(-1 1)"
  tab.click("Undo")
  expect tab.count(css(".hint")) == 0
  tab.click("Hint")
  expect tab.texts(css(".message"))
    == ["Turn A clockwise. The shortest way from here takes 1 turn."]
}

test "the panel says what a hint costs, for as long as there's a Hint button" {
  tab = open_muted(1)
  cost = "A hint limits this attempt to one lamp."
  expect tab.is_visible(cost) and tab.attribute("Hint", "aria-describedby") == "hint-cost"
  make_turns(tab, "B> A>")
  expect not tab.is_visible(cost) and tab.attribute("Next", "aria-describedby") is none
}

test "lamps are earned for sealing, for doing it unaided and for the fewest turns, and are kept" {
  tab = open_tab("/")
  expect lamps(tab) == "0 of 3 lamps"
  tab.click("Hint")
  make_turns(tab, "B> A>")
  expect message(tab) == "Sealed in 2 turns. Do it without a hint to earn a second lamp."
  expect lamps(tab) == "1 of 3 lamps" and tab.count(css(".lamps .lit")) == 1
  tab.click("Restart")
  make_turns(tab, "B< B< B< A>")
  expect message(tab) == "Sealed in 4 turns. Do it in 2 to earn the third lamp."
  expect lamps(tab) == "2 of 3 lamps"
  tab.click("Restart")
  make_turns(tab, "B> A<")
  expect message(tab) == "Sealed in 2 turns, the fewest there can be. Sleep well."
  tab.click("Restart")
  make_turns(tab, "B< B< B< A>")
  expect lamps(tab) == "3 of 3 lamps"

  // README.md gives this as a limit, since the town has that lamp already.
  expect message(tab) == "Sealed in 4 turns. Do it in 2 to earn the third lamp."
}
