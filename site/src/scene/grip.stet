// The stone that's in the player's hand, from the start of a drag to the turns that it comes to.
import ../motion
import ../play
import ../rules/board { Turn }
import ./drag
import ./swing { Swing }

pub fn begin(stone: Int) {
  if play.is_sealed { return }
  play.check_blockers(stone)
  motion.hold(Swing { stone })
}

pub fn finish(stone: Int) {
  if motion.held?.stone != stone { return }
  ways = drag.notches(play.angle_of(stone))
  cancel(stone)
  for way in ways { play.turn(Turn { stone, way }) }
}

// Lets the stone roll back to its notch.
pub fn cancel(stone: Int) {
  if motion.held?.stone != stone { return }
  motion.let_swing(Swing { stone, angle: drag.unwound(play.angle_of(stone)) })
}
