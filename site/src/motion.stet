// The one stone that's drawn off its notch, because it's rolling or because it's being dragged.
// If it's roped, its partner goes with it. Setting any stone going takes the last one out of the
// player's hand, so its drag comes to nothing. It ends Restart's roll too.
import ./scene/roll { Pose, Roll }
import ./scene/swing { Swing }

pub var moving: Swing? = none
var is_held = false

// While the stones roll back after Restart, they're drawn like this, and not as the game has them.
pub var rolling: Pose? = none

pub live held: Swing? = if @is_held { @moving } else { none }

pub fn hold(from: Swing) {
  end_roll()
  @moving = from
  @is_held = true
}

pub fn twist(stone: Int, degrees: F64) {
  if @held is some(grip) and grip.stone == stone {
    @moving = Swing { stone, angle: grip.angle + degrees }
  }
}

pub fn let_swing(from: Swing) {
  end_roll()
  @moving = if is_reduced() { none } else { from }
  @is_held = false
  settle()
}

pub fn stop() {
  end_roll()
  @moving = none
  @is_held = false
}

pub fn roll_back(plan: Roll) {
  if is_reduced() { return }
  draw_roll(plan)
  limit_roll(Duration.from_ms(plan.milliseconds()))
}

pub fn end_roll() {
  draw_roll.stop()
  limit_roll.stop()
  @rolling = none
}

fn is_reduced() -> Bool { Window.matches_media("(prefers-reduced-motion: reduce)") }

action draw_roll(plan: Roll) {
  restart if running

  began = Clock.monotonic()
  @rolling = plan.at(0)
  while @rolling is not none {
    _ = await Window.next_frame()
    @rolling = plan.at((Clock.monotonic() - began).ms())
  }
}

// The roll ends on time even if the frames are few, or the tab is hidden and has none.
action limit_roll(time: Duration) {
  restart if running

  await sleep(time)
  end_roll()
}

action settle() {
  skip if running

  var last_frame = await Window.next_frame()
  loop {
    now = await Window.next_frame()
    if @is_held or @moving is none { return }
    @moving = @moving?.later((now - last_frame).to_int_clamped(1, 1000))
    last_frame = now
  }
}
