// The game that's on the screen, and its turns, Undo, Restart and hints. visits.stet chooses its
// town, other_tabs.stet keeps it up to date, and scene/grip.stet makes turns out of drags.
import ./motion
import ./rules/atlas
import ./rules/backlog { Change, Snapshot }
import ./rules/board { Turn }
import ./rules/game { Game, Hint }
import ./rules/progress { Attempt, Origin }
import ./rules/town { Town }
import ./saving
import ./scene/roll { Roll }
import ./scene/shapes { notch_degrees }
import ./scene/swing { Swing }
import ./sound

// What's pointed out on the stones. It's about one position.
pub type Mark = refused(stone: Int, blockers: List<Int>) | hinted(Hint)

// What the panel says of the last thing that happened. It goes when any stone turns, when a game is
// shown afresh, or when another takes its place.
pub type Remark = marked(Mark) | brought_back | no_such_town

const rattle_speed = 150.0

// Nothing is drawn until visits.stet has had `set_out` replace the next four.
pub var town_id = 1
pub var place = atlas.place(@town_id)
pub var game = Game(@place.town())
var is_hinted = false
pub var remark: Remark? = none

pub live mark: Mark? = if @remark is some(:marked(it)) { it } else { none }
pub live is_sealed = @game.board.is_sealed()
pub live lamps_earned = progress.lamps_for(@game, @is_hinted)
pub live can_undo = not @game.turns.is_empty() or saving.saved.put_aside.has(@town_id)
pub live can_restart = not @game.turns.is_empty() or @is_hinted

// A mark is never left over from another position, and a hint is never shown without counting.
tested claim match @mark {
  some(:refused(stone, blockers)) =>
    not blockers.is_empty() and blockers == @game.board.blockers(stone)
  some(:hinted(hint)) => @is_hinted and @game.hint() == hint
  none => true
}

// The stones only roll back in an attempt that nothing has been done in, so never under a mark.
tested claim if motion.rolling is not none {
  current_attempt() == Attempt {} and @remark is none and motion.moving is none
}

fn attempt_in(town: Int) -> Attempt { saving.saved.attempt_in(town) }

// Puts a town on the screen with its saved game. If it has to be dug, that can take seconds.
pub fn set_out(town: Int) {
  @town_id = town
  @place = atlas.place(town)
  show(@place.town(), attempt_in(town))
}

pub fn report_no_such_town() { @remark = :no_such_town }

// If the saved game is the one on the screen, its marks and its moving stones are left alone.
pub fn show_saved_game() {
  attempt = attempt_in(@town_id)
  if attempt != current_attempt() { show(@game.town, attempt) }
}

fn resume(attempt: Attempt, origin: Origin) {
  show(@game.town, attempt)
  save(origin)
}

fn show(town: Town, attempt: Attempt) {
  @game = attempt.replay(town)
  @is_hinted = attempt.is_hinted
  @remark = none
  motion.stop()
}

// If the game is as it was, saving it later mustn't replace one that another tab has played since.
fn save(origin: Origin) {
  attempt = current_attempt()
  is_new = attempt != attempt_in(@town_id)
  snapshot: Snapshot? = if is_new { Snapshot { attempt, origin } } else { none }
  saving.save(Change { town: @town_id, earned: @lamps_earned, snapshot })
}

fn current_attempt() -> Attempt { Attempt.of(@game, @is_hinted) }

pub fn angle_of(stone: Int) -> F64 { swing.angle_of(stone, motion.moving, @game.board) }

pub fn turn(wanted: Turn) {
  match @game.turn(wanted) {
    :turned => after_turn(wanted)
    :blocked(blockers) => {
      refuse(wanted.stone, blockers)
      motion.let_swing(Swing { stone: wanted.stone, speed: wanted.way.sign * rattle_speed })
    }
    :already_sealed => {}
  }
}

// Refuses a blocked stone before it's turned. For a free one, it takes away any earlier refusal.
pub fn check_blockers(stone: Int) {
  blockers = @game.board.blockers(stone)
  if not blockers.is_empty() {
    refuse(stone, blockers)
  } else if @mark is some(:refused(..)) {
    @remark = none
  }
}

fn refuse(stone: Int, blockers: [Int]) {
  @remark = :marked(:refused(stone, blockers))
  sound.knock()
}

pub fn undo() {
  if @game.undo() is some(back) {
    after_turn(back)
  } else if saving.saved.put_aside.get(@town_id) is some(earlier) {
    resume(earlier, :brought_back)
    @remark = :brought_back
  }
}

fn after_turn(made: Turn) {
  @remark = none
  save(:played_on)
  sound.grind()
  if @is_sealed { sound.chime() }

  // The board has moved on by a notch, so the stone is drawn a notch behind, and catches up.
  angle = angle_of(made.stone) - made.way.sign * notch_degrees
  motion.let_swing(Swing { stone: made.stone, angle })
}

pub fn restart() {
  claim never uses sound.grind
  claim never uses sound.knock
  claim never uses sound.chime

  pressed = Clock.monotonic()
  plan = Roll.back(@game, motion.moving)
  resume(Attempt {}, :restarted(current_attempt()))
  if plan is some(it) { motion.roll_back(it, pressed) }
}

pub fn ask_for_hint() {
  if @is_sealed { return }
  motion.end_roll()
  @is_hinted = true

  // As with digging, the save comes before the search.
  save(:played_on)
  @remark = :marked(:hinted(@game.hint() else panic("there's a hint until the town is sealed")))
}
