// The game that's on the screen, and all that the player can do to it.
import ./rules/board { Turn }
import ./rules/game { Game, Hint }
import ./rules/places

// What the page is pointing out. It's about one position, so it goes when any stone turns.
pub type Remark = refused(stone: Int, blockers: List<Int>) | hinted(Hint)

pub var place = places.named[0]
pub var game = Game(places.named[0].town())
pub var remark: Remark? = none

pub live is_sealed = @game.board.is_sealed()

pub fn turn(wanted: Turn) {
  match @game.turn(wanted) {
    :turned => @remark = none
    :blocked(blockers) => @remark = :refused(wanted.stone, blockers)
    :already_sealed => {}
  }
}

pub fn undo() {
  if @game.undo() is not none { @remark = none }
}

pub fn restart() {
  @game = Game(@game.town)
  @remark = none
}

pub fn ask_for_hint() {
  hint = @game.hint() else return
  @remark = :hinted(hint)
}
