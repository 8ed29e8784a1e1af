import test_tabs { css, open_tab }
import ./helpers { make_turns, open_muted, tally }

with test_tabs

test "the map lists every named town with its lamps, and goes to the one that's chosen" {
  tab = open_tab("/")
  make_turns(tab, "B< B< B< A>")
  tab.click("Next")
  tab.click("Towns")
  expect tab.texts(css(".town strong")) == named.map(place => place.name) + ["Dig a new town"]
  expect tab.texts(css(".town[aria-current=true] strong")) == ["Three Sisters"]
  expect tab.texts(css(".total")) == ["2 lamps lit"]
  expect tab.attribute(css(".town:has(.lit) .lamps"), "aria-label") == "2 of 3 lamps"
  expect tab.texts(css(".town:has(.lit) strong")) == ["Doorstep"]
  expect tab.count(css(".towns:first-of-type .town:nth-child(6) .miniature path")) == 5
  tab.click(css(".town strong", text: "Nine Monks"))
  expect tab.count(css("dialog")) == 0 and tab.count(css(".millstone")) == 9
  expect tally(tab) == ["5 of 6", "0", "29"]
}

test "a marked stone doesn't follow the player to a smaller town" {
  tab = open_tab("/?town=18")
  make_turns(tab, "K>")
  expect tab.count(css(".blocker")) > 0
  tab.click("Towns")
  tab.click(css(".town strong", text: "Doorstep"))
  expect tab.count(css(".blocker")) == 0 and tab.count(css(".millstone")) == 2
}

test "each new town that's dug stays on the map" {
  tab = open_tab("/")
  for _ in 0..2 {
    tab.click("Towns")
    tab.click("Dig a new town")
  }

  expect tab.address().ends_with("?town=20")
  tab.click("Towns")
  expect tab.texts(css(".town strong"))[18..] == ["Juniper Cellar", "Moth Stair", "Dig a new town"]
}

test "digging a new town doesn't give the one that a link has just opened" {
  tab = open_tab("/?town=19")
  tab.click("Towns")
  tab.click("Dig a new town")
  expect tab.texts(css("h2 small")) == ["Town 20"]
}

test "the map shows the town on the screen once, and digs one that it didn't list" {
  set_time_limit(2m)
  town = each(18, 19, 20, 500)
  tab = open_muted(town)
  has_played = each(false, true)
  if has_played { tab.press("h") }
  tab.click("Towns")
  expect tab.texts(css(".town[aria-current=true] small")) == ["{town}"]
  listed = tab.texts(css(".town small")).map(number => "Town {number}")
  tab.click("Dig a new town")
  expect not listed.has(tab.texts(css("h2 small"))[0])
}
