// The game that's on the screen, and all that the player can do to it.
import ./rules/board { Turn }
import ./rules/game { Game, Hint }
import ./rules/places
import ./scene/shapes { notch_degrees }
import ./scene/swing { Swing }

// What the page is pointing out. It's about one position, so it goes when any stone turns.
pub type Remark = refused(stone: Int, blockers: List<Int>) | hinted(Hint)

const rattle_speed = 150.0

pub var place = places.named[0]
pub var game = Game(places.named[0].town())
pub var remark: Remark? = none
var moving: Swing? = none

pub live is_sealed = @game.board.is_sealed()

pub fn angle_of(stone: Int) -> F64 { swing.angle_of(stone, @moving, @game.board) }

pub fn turn(wanted: Turn) {
  match @game.turn(wanted) {
    :turned => show_turn(wanted)
    :blocked(blockers) => {
      @remark = :refused(wanted.stone, blockers)
      let_swing(Swing { stone: wanted.stone, speed: wanted.way.sign * rattle_speed })
    }
    :already_sealed => {}
  }
}

pub fn undo() {
  if @game.undo() is some(back) { show_turn(back) }
}

// The board has moved on by a notch, so the stone is drawn a notch behind, and catches up.
fn show_turn(made: Turn) {
  @remark = none
  angle = angle_of(made.stone) - made.way.sign * notch_degrees
  let_swing(Swing { stone: made.stone, angle })
}

pub fn restart() {
  @game = Game(@game.town)
  @remark = none
  @moving = none
}

pub fn ask_for_hint() {
  hint = @game.hint() else return
  @remark = :hinted(hint)
}

fn let_swing(from: Swing) {
  @moving = if Window.matches_media("(prefers-reduced-motion: reduce)") { none } else { from }
  settle()
}

action settle() {
  skip if running

  var last_frame = await Window.next_frame()
  while @moving is not none {
    now = await Window.next_frame()
    @moving = @moving?.later((now - last_frame).to_int_clamped(1, 1000))
    last_frame = now
  }
}
