// Keys that are held down, or pressed once too often.
import test_tabs { BrowserTab, css }
import ./helpers { make_turns, open_muted, tally }

with test_tabs

fn hold(tab: BrowserTab, key: Str) {
  tab.key_down(key)
  for _ in 0..6 { tab.key_repeat(key) }
  tab.key_up(key)
}

test "a held U undoes once, and each quick press counts" {
  tab = open_muted(2)
  make_turns(tab, "A< B> B>")
  tab.press("r")
  hold(tab, "u")
  expect tally(tab)[1] == "3"
  for _ in 0..2 { tab.press("u") }
  expect tally(tab)[1] == "1"
}
