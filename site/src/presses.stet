// Drops each press that began before its town was on the screen, and each repeat of a held key that
// has strayed from what it went down on. No handler hears those, so a new control needs no guard
// against them. Tab is let through.
//
// The page has four guards against stray presses, and each catches some that the others let by:
//
// - This file's, as when a stone is clicked while its town is dug, or an Enter that's held on the
//   map repeats on a stone.
// - `press` in app.stet drops the repeats of a held shortcut. They stay on their target, so they
//   get past this file, which has to let a held arrow go on turning its stone.
// - `Onward` in panel.stet keeps a second press on Next from landing on Hint. That's a fresh press,
//   made once the town can be seen. Its `key` sheds the focus, against a second Enter or Space, and
//   its count of clicks drops the third of a triple click, which Stet can let by.
// - `forget_press` in scene/handle.stet ends a press that's still down when the town changes. This
//   file drops the click that ends it, but doesn't hear the moves that would make it a drag.
//
// Stet itself presses a button only once for a held Enter, and drops the second half of a double
// click that finds another control in its place (`stet doc PAGES.unasked`).
//
// So a new shortcut goes through `press`. A new control needs a guard of its own only if it takes
// another's place, as Hint does, or if it follows the pointer's moves, as a handle does.
import browser

data KeyPress { target: EventTarget?, at: F64 }

// When the town came on the screen. It's none until then.
var shown_at: F64? = none
var pointer_down_at: F64? = none
var keys_down = Map<Text, KeyPress>()

// The browser keeps the presses that are made while a town is dug, and sends them to the new town.
pub action wait_for_town() {
  restart if running

  @shown_at = none

  // The first frame draws the town, which is on the screen by the second. A hidden tab has none.
  for _ in 0..2 {
    if Window.is_visible() { _ = await Window.next_frame() }
  }

  // Tests fake `performance.now`, and not the clock that stamps the events.
  @shown_at = Event("shown").time_stamp
}

fn could_see_town(at: F64) -> Bool { @shown_at is some(shown) and at >= shown }

task listen {
  window.on_pointerdown(event => check_pointer_down(event), capture: true)
  window.on_mousedown(event => drop_if_unseen(event, event.time_stamp), capture: true)
  window.on_click(event => check_click(event), capture: true)
  window.on_keydown(event => check_key(event), capture: true)
  window.on_keyup(event => _ = @keys_down.swap_remove(event.code), capture: true)
}

fn check_pointer_down(event: Event) {
  @pointer_down_at = event.time_stamp
  drop_if_unseen(event, event.time_stamp)
}

// A click is as old as the press that began it. One from a key or a screen reader may have none.
fn check_click(event: UIEvent) {
  began = if event.detail == 0 { none } else { @pointer_down_at.take() }
  drop_if_unseen(event, began else event.time_stamp)
}

// Preventing a mousedown keeps the focus off Hint.
fn drop_if_unseen(event: Event, began: F64) {
  if could_see_town(began) { return }
  event.stop_propagation()
  event.prevent_default()
}

// A held key repeats wherever the focus has got to, but belongs to what it went down on.
fn check_key(event: KeyboardEvent) {
  if event.key == "Tab" { return }
  target = event.target
  if not event.repeat {
    @keys_down[event.code] = KeyPress { target, at: event.time_stamp }
  }

  if @keys_down.get(event.code) is some(press) and press.target == target {
    if could_see_town(press.at) { return }
  }

  event.stop_propagation()

  // These two would press a button. The browser may still act on the rest.
  if event.key is "Enter" | " " { event.prevent_default() }
}
