// The map: the towns that it lists and digs, and how it fits the window.
import test_tabs { BrowserTab, css, open_tab, wait }
import ./helpers {
  choose_town, fewest_turns, is_inside, make_turns, open_muted, open_page, position, tally,
  town_label,
}

with test_tabs

test "the map lists every named town with its lamps, and goes to the one that's chosen" {
  tab = open_tab("/")
  make_turns(tab, "B< B< B< A>")
  tab.click("Next")
  tab.click("Towns")
  expect tab.texts(css(".town strong"))
    == (named + named_river).map(place => place.name) + ["Dig a river town", "Dig a new town"]
  expect tab.texts(css(".town[aria-current=true] strong")) == ["Three Sisters"]
  expect tab.texts(css(".total")) == ["2 lamps lit"]
  expect tab.attribute(css(".town:has(.lit) .lamps"), "aria-label") == "2 of 3 lamps"
  expect tab.texts(css(".town:has(.lit) strong")) == ["Doorstep"]
  expect tab.count(css(".towns:first-of-type .town:nth-child(6) .miniature path")) == 5
  tab.click(css(".town strong", text: "Nine Monks"))
  expect tab.count(css("dialog")) == 0 and tab.count(css(".millstone")) == 9
  expect tally(tab) == ["5 of 6", "0", "29"]
}

test "a marked stone doesn't follow the player to a smaller town" {
  tab = open_tab("/?town=18")
  make_turns(tab, "K>")
  expect tab.count(css(".blocker")) > 0
  choose_town(tab, "Doorstep")
  expect tab.count(css(".blocker")) == 0 and tab.count(css(".millstone")) == 2
}

test "each new town that's dug stays on the map" {
  tab = open_tab("/")
  for _ in 0..2 {
    tab.click("Towns")
    tab.click("Dig a new town")
  }

  expect tab.address().ends_with("?town=20")
  tab.click("Towns")
  expect tab.texts(css(".town strong"))[24..]
    == ["Dig a river town", "Juniper Cellar", "Moth Stair", "Dig a new town"]
}

test "digging a new town doesn't give the one that a link has just opened" {
  tab = open_tab("/?town=19")
  tab.click("Towns")
  tab.click("Dig a new town")
  expect town_label(tab) == "Town 20"
}

test "the map shows the town on the screen once, and digs one that it didn't list" {
  set_time_limit(2m)
  town = each(18, 19, 20, 500)
  tab = open_muted(town)
  has_played = each(false, true)
  if has_played { tab.press("h") }
  tab.click("Towns")
  expect tab.texts(css(".town[aria-current=true] small")) == ["{town}"]
  listed = tab.texts(css(".town small")).map(number => "Town {number}")
  tab.click("Dig a new town")
  expect not listed.has(town_label(tab))
}

test "the named river towns have their own row, with ropes in the miniatures" {
  tab = open_muted(1)
  tab.click("Towns")
  expect tab.texts(css("h3"))[3] == "Under the river"
  row = ".towns:nth-of-type(4)"
  expect tab.texts(css("{row} small")) == ["R1", "R2", "R3", "R4", "R5", "R6"]
  expect List.filled_by(6, i => tab.count(css("{row} .town:nth-child({i + 1}) .rope")))
    == [1, 1, 1, 2, 2, 3]
  expect tab.count(css(".miniature .rope")) == 10
  tab.click(css(".town strong", text: "Eel Trap"))
  expect tab.address().ends_with("?town=r2") and tally(tab) == ["3 of 3", "0", "8"]
}

test "river towns and plain ones are dug and listed apart, and are the same for everyone" {
  set_time_limit(2m)
  tab = open_muted(atlas.river(1))
  elsewhere = open_tab("/?town=R7", browser: "other")
  for label in ["R7", "R8"] {
    tab.click("Towns")
    tab.click("Dig a river town")
    expect town_label(tab) == "Town {label}" and tab.count(css(".rope")) == 1
    expect (position(tab) == position(elsewhere)) == (label == "R7")
  }

  tab.click("Towns")
  tab.click("Dig a new town")
  expect tab.has_text(css("h2"), "Juniper Cellar") and town_label(tab) == "Town 19"
  expect fewest_turns(tab) == 15 and tab.count(css(".rope")) == 0
  tab.click("Towns")
  expect tab.texts(css(".towns:nth-of-type(5) small")) == ["R7", "R8"]
  expect tab.texts(css(".towns:nth-of-type(6) small")) == ["19"]
}

fn expect_map_in_view(tab: BrowserTab, height: Int) {
  (map, header) = (tab.bounding_box(css("dialog")), tab.bounding_box(css("dialog header")))
  expect map.y >= 0.0 and map.y + map.height <= F64(height) and is_inside(header, map)
  for part in [css("dialog h2"), css(".total"), "Close"] {
    expect is_inside(tab.bounding_box(part), header)
  }

  (levels, town) = (tab.bounding_box(css(".levels")), tab.bounding_box(css(".town:focus")))
  expect is_inside(levels, map) and not levels.overlaps(header) and is_inside(town, levels)
}

test "the map's title, total and Close stay in view, and so does the town that has the focus" {
  set_time_limit(3m)
  (town, width, height) =
    each(("R6", 360, 640), ("19", 1280, 800), ("R6", 568, 260), ("R6", 320, 230), ("R6", 320, 162))
  tab = open_page("/?town={town}", size: (width, height))
  tab.click("Towns")
  wait(1s)
  expect tab.texts(css(".town:focus small")) == [town]
  expect_map_in_view(tab, height)
  for (key, last) in [("shift+tab", "Doorstep"), ("tab", "Dig a new town")] {
    while tab.texts(css(".town:focus strong")) != [last] {
      tab.press(key)
      expect_map_in_view(tab, height)
    }
  }

  tab.click("Close")
  expect tab.count(css("dialog")) == 0
}
