// The one stone that's drawn off its notch, because it's rolling or because it's being dragged.
// If it's roped, its partner goes with it. Setting any stone going takes the last one out of the
// player's hand, so its drag comes to nothing.
import ./scene/swing { Swing }

pub var moving: Swing? = none
var is_held = false

pub live held: Swing? = if @is_held { @moving } else { none }

pub fn hold(from: Swing) {
  @moving = from
  @is_held = true
}

pub fn twist(stone: Int, degrees: F64) {
  if @held is some(grip) and grip.stone == stone {
    @moving = Swing { stone, angle: grip.angle + degrees }
  }
}

pub fn let_swing(from: Swing) {
  @moving = if Window.matches_media("(prefers-reduced-motion: reduce)") { none } else { from }
  @is_held = false
  settle()
}

pub fn stop() {
  @moving = none
  @is_held = false
}

action settle() {
  skip if running

  var last_frame = await Window.next_frame()
  loop {
    now = await Window.next_frame()
    if @is_held or @moving is none { return }
    @moving = @moving?.later((now - last_frame).to_int_clamped(1, 1000))
    last_frame = now
  }
}
