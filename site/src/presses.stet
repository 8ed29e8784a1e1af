// Drops each press that the player didn't aim at what it lands on, before any handler hears it.
import browser

data KeyPress { target: EventTarget?, at: F64 }

// When the town came on the screen. It's none until then.
var shown_at: F64? = none
var pointer_down_at: F64? = none
var keys_down = Map<Text, KeyPress>()

// The browser keeps the presses that are made while a town is dug, and sends them to the new town.
pub action wait_for_town() {
  restart if running

  @shown_at = none

  // The first frame draws the town, which is on the screen by the second. A hidden tab has none.
  for _ in 0..2 {
    if Window.is_visible() { _ = await Window.next_frame() }
  }

  // Tests fake `performance.now`, and not the clock that stamps the events.
  @shown_at = Event("shown").time_stamp
}

fn could_see_town(at: F64) -> Bool { @shown_at is some(shown) and at >= shown }

task listen {
  window.on_pointerdown(event => check_pointer_down(event), capture: true)
  window.on_mousedown(event => drop_if_unseen(event, event.time_stamp), capture: true)
  window.on_click(event => check_click(event), capture: true)
  window.on_keydown(event => check_key(event), capture: true)
  window.on_keyup(event => _ = @keys_down.swap_remove(event.code), capture: true)
}

fn check_pointer_down(event: Event) {
  @pointer_down_at = event.time_stamp
  drop_if_unseen(event, event.time_stamp)
}

// A click is as old as the press that began it. One from a key or a screen reader may have none.
fn check_click(event: UIEvent) {
  began = if event.detail == 0 { none } else { @pointer_down_at.take() }
  drop_if_unseen(event, began else event.time_stamp)
}

// Preventing a mousedown keeps the focus off Hint.
fn drop_if_unseen(event: Event, began: F64) {
  if could_see_town(began) { return }
  event.stop_propagation()
  event.prevent_default()
}

// A held key repeats wherever the focus has got to, but belongs to what it went down on.
fn check_key(event: KeyboardEvent) {
  if event.key == "Tab" { return }
  target = event.target
  if not event.repeat {
    @keys_down[event.code] = KeyPress { target, at: event.time_stamp }
  }

  if @keys_down.get(event.code) is some(press) and press.target == target {
    if could_see_town(press.at) { return }
  }

  event.stop_propagation()

  // These two would press a button. The browser may still act on the rest.
  if event.key is "Enter" | " " { event.prevent_default() }
}
