// The keyboard: what each key does, and keys that are held down or pressed once too often.
import test_tabs { BrowserTab, css, open_tab, wait }
import ./commands
import ./helpers { lamps, make_turns, message, open_muted, open_page, tally, turn_count }

with test_tabs

test "each key does what the help says" {
  tab = open_tab("/")
  tab.press("n")
  expect tab.has_text(css("h2"), "Doorstep")
  make_turns(tab, "B< B<")
  tab.press("u")
  expect turn_count(tab) == 1
  tab.press("h")
  expect tab.count(css(".hint")) == 1
  tab.press("r")
  expect turn_count(tab) == 0 and tab.count(css(".hint")) == 0
  make_turns(tab, "B> A>")
  tab.press("n")
  expect tab.has_text(css("h2"), "Three Sisters")
  tab.press("t")
  expect tab.is_visible("Dig a new town")
}

test "no key does anything to the game while Alt, Ctrl or Meta is held, as for the browser's Back" {
  (town, turns) = each((1, ""), (2, "A<"))
  tab = open_muted(town)
  make_turns(tab, turns)
  before = tab.screen()
  for held in ["alt", "ctrl", "meta"] {
    for key in ["left", "right", "enter", "space"] + commands.all.map(command => command.keys[..]) {
      tab.press_in("Stone B", "{held}+{key}")
      expect tab.screen() == before and turn_count(tab) == turns.words().list().size
    }
  }
}

fn hold(tab: BrowserTab, key: Str) {
  tab.key_down(key)
  for _ in 0..6 { tab.key_repeat(key) }
  tab.key_up(key)
}

test "a held U undoes once, and each quick press counts" {
  tab = open_muted(2)
  make_turns(tab, "A< B> B>")
  tab.press("r")
  hold(tab, "u")
  expect turn_count(tab) == 3
  for _ in 0..2 { tab.press("u") }
  expect turn_count(tab) == 1
}

// Two towns are sealed, so that Undo, Next and the sound's switch could all act more than once.
fn open_sealed() -> BrowserTab {
  tab = open_muted(2)
  make_turns(tab, "A< B> B> C>")
  tab.visit("/?town=1")
  make_turns(tab, "B< B< B< A>")
  tab
}

fn expect_to_act_once(tab: BrowserTab, key: Str) {
  tab.key_down(key)
  pressed = tab.screen()
  for _ in 0..3 {
    tab.key_repeat(key)
    expect tab.screen() == pressed
  }

  tab.key_up(key)
}

test "no shortcut acts again while it's held" {
  set_time_limit(2m)
  expect_to_act_once(open_sealed(), commands.all[each(0..commands.all.size)].keys)
}

test "a key that's held on Undo undoes once, and each quick press or click counts" {
  tab = open_sealed()
  key = each("enter", "space")
  tab.focus("Undo")
  expect_to_act_once(tab, key)
  expect turn_count(tab) == 3
  if each(true, false) {
    tab.double_click("Undo")
  } else {
    for _ in 0..2 { tab.press(key) }
  }

  expect turn_count(tab) == 1
}

test "however Next is pressed, no Enter or Space after it changes the next town, in any state" {
  set_time_limit(2m)
  tab = open_muted(1)
  solution = ["A<", "B>", "B>", "C>"]

  // With none, the next town has never been visited.
  made: Int? = each(none, 0, 1, 4)
  if made is some(count) {
    tab.visit("/?town=2")
    make_turns(tab, solution[..count].join(" "))
    tab.visit("/?town=1")
  }

  make_turns(tab, "B> A>")
  first = each("enter", "space", "n", "click")
  if first == "click" {
    tab.click("Next")
  } else {
    tab.focus("Next")
    if first != "n" and each(true, false) { hold(tab, first) } else { tab.press(first) }
  }

  expect tab.has_text(css("h2"), "Three Sisters")
  expect turn_count(tab) == (made else 0) and tab.count(css(".hint")) == 0
  arrived = (tab.screen(), tab.stored(:local, "progress"))
  for key in if first == "space" { ["space", "enter"] } else { ["enter", "space"] } {
    tab.press(key)
    hold(tab, key)
    expect (tab.screen(), tab.stored(:local, "progress")) == arrived
  }

  make_turns(tab, solution[(made else 0)..].join(" "))
  expect lamps(tab) == "3 of 3 lamps"
}

test "straight after Next, a hint can still be asked for in every way" {
  tab = open_muted(1)
  make_turns(tab, "B> A>")
  if each(true, false) { tab.click("Next") } else { tab.press_in("Next", "enter") }
  keys = each("", "h", "tab enter", "tab space")
  if keys.is_empty() { tab.click("Hint") }
  for key in keys.words() { tab.press(key) }
  expect tab.count(css(".hint")) == 1
}

test "an Enter that's held on the map turns no stone in the town that it opens" {
  tab = open_muted(1)
  make_turns(tab, "B> A>")
  for key in ["t", "tab"] { tab.press(key) }
  expect tab.has_text(css(".town:focus"), "Three Sisters")
  hold(tab, "enter")
  expect tally(tab) == ["3 of 3", "0", "4"] and tab.is_focused("Stone A")
  tab.press("enter")
  expect turn_count(tab) == 1
}

test "an Enter that's held on How to play's Close turns no stone" {
  tab = open_muted(1)
  make_turns(tab, "B>")
  tab.press("?")
  expect tab.is_focused("Close")
  hold(tab, "enter")
  expect turn_count(tab) == 1
  make_turns(tab, "A>")
  expect turn_count(tab) == 2 and lamps(tab) == "3 of 3 lamps"
}

// It leaves out the tooltips, which any key closes.
fn game_and_saves(tab: BrowserTab) -> List<Text> {
  saves = ["progress", "sound"].map(key => tab.stored(:local, key) else "")
  tab.texts(css(".panel, dialog")) + saves
}

test "a held key does nothing to any stone or button that gets the focus afterward" {
  set_time_limit(2m)
  key = each("enter", "space", "left", "right")
  tab = open_muted(2)
  make_turns(tab, "A<")
  targets = ["Stone A", "Stone B", "Undo", "Restart", "Hint", "Sound", "Towns", "Close", "Dovecote"]
  for target in targets {
    // Stone C is blocked.
    tab.focus("Stone C")
    tab.key_down(key)
    is_on_map = target is "Close" | "Dovecote"
    if is_on_map { tab.click("Towns") }
    tab.focus(if target == "Dovecote" { css(".town", showing: target) } else { target })
    before = game_and_saves(tab)
    for _ in 0..3 { tab.key_repeat(key) }
    tab.key_up(key)
    expect game_and_saves(tab) == before
    if is_on_map { tab.press("escape") }
  }
}

test "a key that's held on a stone turns it at each repeat, but not in the next town" {
  key = each("enter", "space", "left", "right")
  tab = open_muted(1)
  tab.focus("Stone B")
  hold(tab, key)
  expect turn_count(tab) == 7
  tab.press("r")
  make_turns(tab, "B>")
  tab.focus("Stone A")
  tab.key_down(key)
  expect tally(tab) == ["0 of 1", "2", "2"]
  wait(100ms)
  tab.press("n")
  tab.key_repeat(key)
  tab.key_up(key)
  expect tally(tab) == ["3 of 3", "0", "4"] and tab.is_focused("Stone A")
}

test "a held Tab goes on from stone to stone" {
  tab = open_muted(2)
  tab.focus("Stone A")
  tab.key_down("tab")
  tab.key_repeat("tab")
  expect tab.is_focused("Stone C")
}

test "a page that opened in a hidden tab takes the first key once it's shown" {
  tab = open_page("/?town=1", is_hidden: true)
  wait(3s)
  tab.show()
  tab.press("h")
  expect message(tab) == "Turn B clockwise. The shortest way from here takes 2 turns."
}
