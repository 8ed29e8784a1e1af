// The game that's on the screen, and all that the player can do to it.
import ./motion
import ./rules/atlas
import ./rules/backlog { Change, Snapshot }
import ./rules/board { Turn }
import ./rules/game { Game, Hint }
import ./rules/progress { Attempt, Origin }
import ./rules/town { Town }
import ./saving
import ./scene/drag
import ./scene/roll { Roll }
import ./scene/shapes { notch_degrees }
import ./scene/swing { Swing }
import ./sound

// What the page is pointing out. It's about one position, so it goes when any stone turns.
pub type Remark =
  | refused(stone: Int, blockers: List<Int>)
  | hinted(Hint)
  | brought_back
  | no_such_town

const rattle_speed = 150.0

// Nothing is drawn until visits.stet has had `set_out` replace the next four.
pub var town_id = 1
pub var place = atlas.place(@town_id)
pub var game = Game(@place.town())
var is_hinted = false
pub var remark: Remark? = none

pub live is_sealed = @game.board.is_sealed()
pub live lamps_earned = progress.lamps_for(@game, @is_hinted)
pub live can_undo = not @game.turns.is_empty() or saving.saved.put_aside.has(@town_id)
pub live can_restart = not @game.turns.is_empty() or @is_hinted

// A mark is never left over from another position, and a hint is never shown without counting.
tested claim match @remark {
  some(:refused(stone, blockers)) =>
    not blockers.is_empty() and blockers == @game.board.blockers(stone)
  some(:hinted(hint)) => @is_hinted and @game.hint() == hint
  some(:brought_back | :no_such_town) | none => true
}

// The stones only roll back in an attempt that nothing has been done in, so never under a mark.
tested claim if motion.rolling is not none {
  current_attempt() == Attempt {} and @remark is none and motion.moving is none
}

fn attempt_in(town: Int) -> Attempt { saving.saved.attempt_in(town) }

// Puts a town on the screen with its saved game. If it has to be dug, that can take seconds.
pub fn set_out(town: Int) {
  @town_id = town
  @place = atlas.place(town)
  show(@place.town(), attempt_in(town))
}

pub fn report_no_such_town() { @remark = :no_such_town }

// If the saved game is the one on the screen, its marks and its moving stones are left alone.
pub fn show_saved_game() {
  attempt = attempt_in(@town_id)
  if attempt != current_attempt() { show(@game.town, attempt) }
}

fn resume(attempt: Attempt, origin: Origin) {
  show(@game.town, attempt)
  save(origin)
}

fn show(town: Town, attempt: Attempt) {
  @game = attempt.replay(town)
  @is_hinted = attempt.is_hinted
  @remark = none
  motion.stop()
}

// If the game is as it was, saving it later mustn't replace one that another tab has played since.
fn save(origin: Origin) {
  attempt = current_attempt()
  is_new = attempt != attempt_in(@town_id)
  snapshot: Snapshot? = if is_new { Snapshot { attempt, origin } } else { none }
  saving.save(Change { town: @town_id, earned: @lamps_earned, snapshot })
}

fn current_attempt() -> Attempt { Attempt.of(@game, @is_hinted) }

pub fn angle_of(stone: Int) -> F64 { swing.angle_of(stone, motion.moving, @game.board) }

pub fn turn(wanted: Turn) {
  match @game.turn(wanted) {
    :turned => after_turn(wanted)
    :blocked(blockers) => {
      @remark = :refused(wanted.stone, blockers)
      sound.knock()
      motion.let_swing(Swing { stone: wanted.stone, speed: wanted.way.sign * rattle_speed })
    }
    :already_sealed => {}
  }
}

pub fn undo() {
  if @game.undo() is some(back) {
    after_turn(back)
  } else if saving.saved.put_aside.get(@town_id) is some(earlier) {
    resume(earlier, :brought_back)
    @remark = :brought_back
  }
}

fn after_turn(made: Turn) {
  @remark = none
  save(:played_on)
  sound.grind()
  if @is_sealed { sound.chime() }

  // The board has moved on by a notch, so the stone is drawn a notch behind, and catches up.
  angle = angle_of(made.stone) - made.way.sign * notch_degrees
  motion.let_swing(Swing { stone: made.stone, angle })
}

pub fn begin_drag(stone: Int) {
  if @is_sealed { return }
  blockers = @game.board.blockers(stone)
  if not blockers.is_empty() {
    @remark = :refused(stone, blockers)
    sound.knock()
  } else if @remark is some(:refused(..)) {
    @remark = none
  }

  motion.hold(Swing { stone })
}

pub fn finish_drag(stone: Int) {
  if motion.held?.stone != stone { return }
  ways = drag.notches(angle_of(stone))
  cancel_drag(stone)
  for way in ways { turn(Turn { stone, way }) }
}

// Lets a stone that's being dragged roll back to its notch.
pub fn cancel_drag(stone: Int) {
  if motion.held?.stone != stone { return }
  motion.let_swing(Swing { stone, angle: drag.unwound(angle_of(stone)) })
}

pub fn restart() {
  claim never uses sound.grind
  claim never uses sound.knock
  claim never uses sound.chime

  pressed = Clock.monotonic()
  plan = Roll.back(@game, motion.moving)
  resume(Attempt {}, :restarted(current_attempt()))
  if plan is some(it) { motion.roll_back(it, pressed) }
}

pub fn ask_for_hint() {
  if @is_sealed { return }
  motion.end_roll()
  @is_hinted = true

  // As with digging, the save comes before the search.
  save(:played_on)
  @remark = :hinted(@game.hint() else panic("there's a hint until the town is sealed"))
}
