// The one stone that's drawn off its notch, because it's rolling or because it's being dragged.
// If it's roped, its partner goes with it. Setting any stone going takes the last one out of the
// player's hand, so its drag comes to nothing. It ends Restart's roll too.
import ./scene/roll { Pose, Roll }
import ./scene/swing { Swing }

pub var moving: Swing? = none
var is_held = false

// While the stones roll back after Restart, they're drawn like this, and not as the game has them.
pub var rolling: Pose? = none

pub live held: Swing? = if @is_held { @moving } else { none }

pub fn hold(from: Swing) {
  end_roll()
  @moving = from
  @is_held = true
}

pub fn twist(stone: Int, degrees: F64) {
  if @held is some(grip) and grip.stone == stone {
    @moving = Swing { stone, angle: grip.angle + degrees }
  }
}

pub fn let_swing(from: Swing) {
  end_roll()
  @moving = if is_reduced() { none } else { from }
  @is_held = false
  settle()
}

pub fn stop() {
  end_roll()
  @moving = none
  @is_held = false
}

pub fn roll_back(plan: Roll, pressed: MonotonicTime) {
  if is_reduced() { return }

  // A game of many thousands of turns is slow to put aside, and its roll still has to end on time.
  began = min(Clock.monotonic(), pressed + 200ms)
  draw_roll(plan, began)
  limit_roll(began + Duration.from_ms(plan.milliseconds()))
}

pub fn end_roll() {
  draw_roll.stop()
  limit_roll.stop()
  @rolling = none
}

fn is_reduced() -> Bool { Window.matches_media("(prefers-reduced-motion: reduce)") }

action draw_roll(plan: Roll, began: MonotonicTime) {
  restart if running

  @rolling = plan.at(0)
  while @rolling is not none {
    _ = await Window.next_frame()
    @rolling = plan.at((Clock.monotonic() - began).ms())
  }
}

// The roll ends on time even if the frames are few, or the tab is hidden and has none.
action limit_roll(end: MonotonicTime) {
  restart if running

  await sleep(max(end - Clock.monotonic(), 0s))
  end_roll()
}

action settle() {
  skip if running

  var last_frame = await Window.next_frame()
  loop {
    now = await Window.next_frame()
    if @is_held or @moving is none { return }
    @moving = @moving?.later((now - last_frame).to_int_clamped(1, 1000))
    last_frame = now
  }
}
