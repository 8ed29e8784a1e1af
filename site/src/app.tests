// The page round the game: How to play, and that nothing a player does can break it.
import test_tabs { css, open_tab }
import ./helpers { make_turns, turn_count }

with test_tabs

test "the help shows a blocked stone and a free one, and keeps keys from the game behind it" {
  tab = open_tab("/")
  make_turns(tab, "B>")
  tab.press("?")
  expect tab.count(css("figure:first-child .blocker")) == 1
  expect tab.count(css("figure:last-child .blocker")) == 0
  tab.press("r")
  tab.press("escape")
  expect tab.count(css("dialog")) == 0 and turn_count(tab) == 1
}

test "the help shows both kinds of rope" {
  tab = open_tab("/")
  tab.press("?")
  expect tab.texts(css("figure:has(.rope-straight) figcaption"))
    == ["A straight rope turns both the same way."]
  expect tab.texts(css("figure:has(.rope-crossed) figcaption"))
    == ["A crossed rope turns them opposite ways."]
}

test "no series of clicks, keys and reloads breaks the page" {
  set_time_limit(3m)
  open_tab("/?town=4").run_random_steps(150)
}
