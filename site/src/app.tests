import test_tabs { css, open_tab }
import ./rules/sides { Side, Sides }
import ./scene/shapes

with test_tabs

test "a free stone turns either way, and a blocked one stays" {
  tab = open_tab("/")
  tab.press_in("Stone A", "right")
  expect tab.attribute(css(".millstone:nth-of-type(1) .face"), "d")
    == shapes.outline(Sides.of([:east, :west]))
  tab.press_in("Stone B", "left")
  expect tab.attribute(css(".millstone:nth-of-type(2) .face"), "d")
    == shapes.outline(Sides.of([:east]))
}

test "the wind blows down a tunnel until solid rock covers it" {
  tab = open_tab("/")
  expect tab.count(css(".mouth.open")) == 1 and tab.count(css(".layer-chill .open")) == 1
  tab.press_in("Stone B", "right")
  tab.press_in("Stone A", "right")
  expect tab.count(css(".mouth")) == 1 and tab.count(css(".open")) == 0
}

test "the lamps come on when the last tunnel is covered" {
  tab = open_tab("/")
  tab.press_in("Stone B", "right")
  expect tab.attribute(css(".rooms"), "aria-label") == "The lamps are out"
  expect tab.count(css(".rooms.lit")) == 0
  tab.press_in("Stone A", "right")
  expect tab.attribute(css(".rooms.lit"), "aria-label") == "The lamps are lit"
}
