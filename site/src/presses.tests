// Clicks and drags that weren't made on what they come to land on. Such keys are in keys.tests.
import test_tabs { css, open_tab, wait }
import ./helpers { drag_round, make_turns, open_muted, point, turn_count }

with test_tabs

test "a press that began in the last town does nothing to the next" {
  set_time_limit(2m)
  tab = open_muted(2)
  make_turns(tab, "A<")
  tab.visit("/?town=1")
  make_turns(tab, "B> A>")
  target = each("Undo", "Restart", "Stone A", "Stone B")
  tab.point_at(target, 30.0, 30.0)
  tab.pointer_down()
  wait(100ms)
  tab.press("n")
  if target.starts_with("Stone") and each(true, false) {
    for bearing in [0.0, 45.0, 90.0] { point(tab, target, bearing) }
  }

  tab.pointer_up()
  expect tab.has_text(css("h2"), "Three Sisters") and turn_count(tab) == 1
  drag_round(tab, "Stone B", 90.0)
  tab.pointer_up()
  expect turn_count(tab) == 2
}

// test/odd_clicks.py tries a triple one.
test "a double click on Next doesn't take a hint in the next town" {
  tab = open_tab("/")
  make_turns(tab, "B> A>")
  tab.double_click(css(".buttons button:last-of-type"))
  expect tab.has_text(css("h2"), "Three Sisters") and tab.count(css(".hint")) == 0
}
