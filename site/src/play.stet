// The game that's on the screen, and all that the player can do to it.
import ./motion
import ./rules/board { Turn }
import ./rules/game { Game, Hint }
import ./rules/places
import ./scene/drag
import ./scene/shapes { notch_degrees }
import ./scene/swing { Swing }

// What the page is pointing out. It's about one position, so it goes when any stone turns.
pub type Remark = refused(stone: Int, blockers: List<Int>) | hinted(Hint)

const rattle_speed = 150.0

pub var place = places.named[0]
pub var game = Game(places.named[0].town())
pub var remark: Remark? = none

pub live is_sealed = @game.board.is_sealed()

pub fn angle_of(stone: Int) -> F64 { swing.angle_of(stone, motion.moving, @game.board) }

pub fn turn(wanted: Turn) {
  match @game.turn(wanted) {
    :turned => show_turn(wanted)
    :blocked(blockers) => {
      @remark = :refused(wanted.stone, blockers)
      motion.let_swing(Swing { stone: wanted.stone, speed: wanted.way.sign * rattle_speed })
    }
    :already_sealed => {}
  }
}

pub fn undo() {
  if @game.undo() is some(back) { show_turn(back) }
}

// The board has moved on by a notch, so the stone is drawn a notch behind, and catches up.
fn show_turn(made: Turn) {
  @remark = none
  angle = angle_of(made.stone) - made.way.sign * notch_degrees
  motion.let_swing(Swing { stone: made.stone, angle })
}

pub fn begin_drag(stone: Int) {
  if @is_sealed { return }
  blockers = @game.board.blockers(stone)
  if not blockers.is_empty() {
    @remark = :refused(stone, blockers)
  } else if @remark is some(:refused(..)) {
    @remark = none
  }

  motion.hold(Swing { stone })
}

pub fn finish_drag(stone: Int) {
  if motion.held?.stone != stone { return }
  ways = drag.notches(angle_of(stone))
  cancel_drag(stone)
  for way in ways { turn(Turn { stone, way }) }
}

// Lets a stone that's being dragged roll back to its notch.
pub fn cancel_drag(stone: Int) {
  if motion.held?.stone != stone { return }
  motion.let_swing(Swing { stone, angle: drag.unwound(angle_of(stone)) })
}

pub fn restart() {
  @game = Game(@game.town)
  @remark = none
  motion.stop()
}

pub fn ask_for_hint() {
  hint = @game.hint() else return
  @remark = :hinted(hint)
}
