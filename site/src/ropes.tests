// Roped stones on the page. In R1 a straight rope joins A and D, and in R2 a crossed one joins C
// and E.
import test_tabs { BrowserTab, css, wait }
import ./helpers {
  angles, drag_round, fewest_turns, lamps, make_turns, message, open_muted, point, position, scoops,
  tally, turn_count,
}
import ./rules/atlas { river }
import ./words { letter }

with test_tabs

// The letters of the stones that have this kind of mark, each followed by its arrow if it has one.
fn marked(tab: BrowserTab, kind: Str) -> List<Text> {
  var found = List<Text>()
  for stone in 0..tab.count(css(".millstone")) {
    axle = tab.attribute(css(".millstone:nth-child({stone + 1})"), "transform") else ""
    mark = ".{kind}[transform='{axle}']"
    for _ in 0..tab.count(css(mark)) {
      forward = ">".repeat(tab.count(css("{mark} .arrow[transform='scale(1 1)']")))
      back = "<".repeat(tab.count(css("{mark} .arrow[transform='scale(-1 1)']")))
      found.push(letter(stone) + forward + back)
    }
  }

  found
}

test "a pair is refused for a stone that blocks either, and can itself block another" {
  tab = open_muted(river(1))
  expect tally(tab) == ["3 of 3", "0", "5"]
  start = position(tab)
  for turn in ["A>", "D<"] {
    make_turns(tab, turn)
    expect marked(tab, "blocker") == ["C"]
    expect message(tab) == "A and D are roped, and won't turn. C has solid rock in their way."

    // C has a scoop for A, so its only cross is toward D.
    expect tab.attribute(css(".blocker g"), "transform") == "rotate(90)"
  }

  make_turns(tab, "B>")
  expect marked(tab, "blocker") == ["A", "D"]
  expect message(tab) == "Stone B won't turn. A and D have solid rock in its way."
  expect turn_count(tab) == 0 and position(tab) == start
}

test "either end of a straight rope turns both stones, and one Undo takes both back" {
  tab = open_muted(river(1))
  make_turns(tab, "C>")
  before = position(tab)
  make_turns(tab, each("A>", "D>"))
  expect turn_count(tab) == 2
  expect scoops(tab, 0) == [:north, :east, :west] and scoops(tab, 3) == [:north, :west]
  tab.click("Undo")
  expect position(tab) == before and turn_count(tab) == 1
}

test "lamps count a pair's turn once" {
  tab = open_muted(river(1))
  (turns, earned) = each(("C> A> D> B< D>", 3), ("C> A> D< A> A> B< A>", 2))
  make_turns(tab, turns)
  expect lamps(tab) == "{earned} of 3 lamps"
}

test "a dragged stone takes its partner along, and the pair stops at a sealing notch" {
  tab = open_muted(river(1))
  make_turns(tab, "C>")
  drag_round(tab, "Stone A", 30.0)
  for degrees in 30..=180 by 30 {
    point(tab, "Stone A", F64(degrees))
    drawn = angles(tab)
    expect (drawn[0] - F64(degrees)).abs() < 3.0 and drawn[1..] == [0.0, 0.0, drawn[0]]
  }

  tab.pointer_up()
  expect turn_count(tab) == 3
  make_turns(tab, "B<")
  drag_round(tab, "Stone D", 180.0)
  tab.pointer_up()
  expect angles(tab)[0] == angles(tab)[3] and angles(tab)[0] > 45.0
  wait(1s)
  expect tally(tab) == ["0 of 3", "5", "5"] and lamps(tab) == "3 of 3 lamps"
  expect angles(tab) == [0.0, 0.0, 0.0, 0.0]
}

test "dragging a blocked pair only rattles both" {
  tab = open_muted(river(1))
  drag_round(tab, each("Stone A", "Stone D"), 90.0)
  expect angles(tab) == [2.0, 0.0, 0.0, 2.0] and marked(tab, "blocker") == ["C"]
  tab.pointer_up()
  expect turn_count(tab) == 0
}

test "a stone that blocks both of a pair is named once, and a crossed rope turns them opposite ways" {
  tab = open_muted(river(2))
  expect fewest_turns(tab) == 8
  make_turns(tab, "C>")
  expect marked(tab, "blocker") == ["B", "D"] and tab.count(css(".cross")) == 3
  expect message(tab) == "C and E are roped, and won't turn. B and D have solid rock in their way."
  make_turns(tab, "A> D> A> B> B> " + each("E>", "C<"))
  expect scoops(tab, 2) == [:south, :west] and scoops(tab, 4) == [:north, :east]
  expect tally(tab) == ["1 of 3", "6", "8"]
  wait(100ms)
  expect angles(tab)[2] > 5.0 and angles(tab)[4] == -angles(tab)[2]
  make_turns(tab, "B> A>")
  expect lamps(tab) == "3 of 3 lamps"
}

test "a crossed pair is dragged opposite ways, and Escape rolls both back" {
  tab = open_muted(river(2))
  make_turns(tab, "A> D> A> B> B>")
  before = position(tab)
  drag_round(tab, "Stone E", 70.0)
  expect angles(tab)[4] > 65.0 and angles(tab)[2] == -angles(tab)[4]
  tab.press("escape")
  tab.pointer_up()
  wait(1s)
  expect position(tab) == before and angles(tab).all(angle => angle == 0.0)
}

test "a hint for a pair names one stone, and gives each its own arrow" {
  tab = open_muted(river(2))
  make_turns(tab, "A> D> A> B> B>")
  tab.click("Hint")
  expect message(tab) == "Turn C counterclockwise. The shortest way from here takes 3 turns."
  expect marked(tab, "hint") == ["C<", "E>"]
  make_turns(tab, "E> B> A>")
  expect lamps(tab) == "1 of 3 lamps"
}

test "a stone's description gives its partner and its kind of rope" {
  tab = open_muted(river(1))
  expect tab.attribute("Stone D", "aria-description")
    == "Scoops face south and west. B is to the north. C is to the west. "
      + "A straight rope joins it to A, which turns the same way."
  expect tab.attribute("Stone B", "aria-description")?.contains("rope") == false
  tab.visit("/?town=r2")
  expect tab.attribute("Stone C", "aria-description")
    == "Scoops face north and west. B is to the west. "
      + "A crossed rope joins it to E, which turns the opposite way. The tunnel to the north is open."
}
