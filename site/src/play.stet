// The game that's on the screen, and all that the player can do to it.
import router
import storage
import ./motion
import ./presses
import ./rules/atlas
import ./rules/backlog { Change, Snapshot }
import ./rules/board { Turn }
import ./rules/game { Game, Hint }
import ./rules/progress { Attempt, Origin }
import ./rules/town { Town }
import ./saving
import ./scene/drag
import ./scene/roll { Roll }
import ./scene/shapes { notch_degrees }
import ./scene/swing { Swing }
import ./sound

// What the page is pointing out. It's about one position, so it goes when any stone turns.
pub type Remark =
  | refused(stone: Int, blockers: List<Int>)
  | hinted(Hint)
  | brought_back
  | no_such_town

const rattle_speed = 150.0

live other_tabs = storage.watch(saving.save_key, on.outside_change: catch_up())

// Nothing is drawn until `open_first_town` has replaced the next four.
pub var has_opened = false
pub var town_id = 1
pub var place = atlas.place(@town_id)
pub var game = Game(@place.town())
var is_hinted = false
pub var remark: Remark? = none

pub live is_sealed = @game.board.is_sealed()
pub live lamps_earned = progress.lamps_for(@game, @is_hinted)
pub live can_undo = not @game.turns.is_empty() or saving.saved.put_aside.has(@town_id)
pub live can_restart = not @game.turns.is_empty() or @is_hinted

// A mark is never left over from another position, and a hint is never shown without counting.
tested claim match @remark {
  some(:refused(stone, blockers)) =>
    not blockers.is_empty() and blockers == @game.board.blockers(stone)
  some(:hinted(hint)) => @is_hinted and @game.hint() == hint
  some(:brought_back | :no_such_town) | none => true
}

// The stones only roll back in an attempt that nothing has been done in, so never under a mark.
tested claim if motion.rolling is not none {
  current_attempt() == Attempt {} and @remark is none and motion.moving is none
}

fn attempt_in(town: Int) -> Attempt { saving.saved.attempt_in(town) }

// A link to a town comes before the one that was played last.
task open_first_town {
  asked = router.query("town")
  if atlas.linked(asked else "") is some(town) {
    await saving.hear_other_tabs()
    saving.save_at_opening(Change { town })
    enter(town)
    relight()
    return
  }

  enter(saving.saved.town)
  if asked is not none {
    @remark = :no_such_town
    show_address()
  }
}

fn show_address() {
  router.replace("?town={atlas.label(@town_id).lower_ascii()}")
}

pub fn visit(town: Int) {
  saving.save(Change { town })
  enter(town)
  relight()
  show_address()
}

// Digging can take seconds, in which this tab hears of no other's save. So a visit is saved first,
// and nothing is saved from here to the end of the event.
fn enter(town: Int) {
  claim never uses Storage.set

  @town_id = town
  @place = atlas.place(town)
  show(@place.town(), attempt_in(town))
  @has_opened = true
  presses.wait_for_town()
}

// A sealed game earns its lamps again, if a damaged save has lost them.
fn relight() {
  if @lamps_earned > saving.saved.lamps_in(@town_id) {
    saving.save_later(Change { town: @town_id, earned: @lamps_earned })
  }
}

pub fn move_on() {
  if @is_sealed { visit(atlas.after(@town_id)) }
}

// Every save writes the whole attempt, so a tab that fell behind would erase another tab's turns.
fn catch_up() {
  saving.read_again()
  attempt = attempt_in(@town_id)
  if attempt != current_attempt() { show(@game.town, attempt) }
}

fn resume(attempt: Attempt, origin: Origin) {
  show(@game.town, attempt)
  save(origin)
}

fn show(town: Town, attempt: Attempt) {
  @game = attempt.replay(town)
  @is_hinted = attempt.is_hinted
  @remark = none
  motion.stop()
}

// If the game is as it was, saving it later mustn't replace one that another tab has played since.
fn save(origin: Origin) {
  attempt = current_attempt()
  is_new = attempt != attempt_in(@town_id)
  snapshot: Snapshot? = if is_new { Snapshot { attempt, origin } } else { none }
  saving.save(Change { town: @town_id, earned: @lamps_earned, snapshot })
}

fn current_attempt() -> Attempt { Attempt.of(@game, @is_hinted) }

pub fn angle_of(stone: Int) -> F64 { swing.angle_of(stone, motion.moving, @game.board) }

pub fn turn(wanted: Turn) {
  match @game.turn(wanted) {
    :turned => after_turn(wanted)
    :blocked(blockers) => {
      @remark = :refused(wanted.stone, blockers)
      sound.knock()
      motion.let_swing(Swing { stone: wanted.stone, speed: wanted.way.sign * rattle_speed })
    }
    :already_sealed => {}
  }
}

pub fn undo() {
  if @game.undo() is some(back) {
    after_turn(back)
  } else if saving.saved.put_aside.get(@town_id) is some(earlier) {
    resume(earlier, :brought_back)
    @remark = :brought_back
  }
}

fn after_turn(made: Turn) {
  @remark = none
  save(:played_on)
  sound.grind()
  if @is_sealed { sound.chime() }

  // The board has moved on by a notch, so the stone is drawn a notch behind, and catches up.
  angle = angle_of(made.stone) - made.way.sign * notch_degrees
  motion.let_swing(Swing { stone: made.stone, angle })
}

pub fn begin_drag(stone: Int) {
  if @is_sealed { return }
  blockers = @game.board.blockers(stone)
  if not blockers.is_empty() {
    @remark = :refused(stone, blockers)
    sound.knock()
  } else if @remark is some(:refused(..)) {
    @remark = none
  }

  motion.hold(Swing { stone })
}

pub fn finish_drag(stone: Int) {
  if motion.held?.stone != stone { return }
  ways = drag.notches(angle_of(stone))
  cancel_drag(stone)
  for way in ways { turn(Turn { stone, way }) }
}

// Lets a stone that's being dragged roll back to its notch.
pub fn cancel_drag(stone: Int) {
  if motion.held?.stone != stone { return }
  motion.let_swing(Swing { stone, angle: drag.unwound(angle_of(stone)) })
}

pub fn restart() {
  claim never uses sound.grind
  claim never uses sound.knock
  claim never uses sound.chime

  pressed = Clock.monotonic()
  plan = Roll.back(@game, motion.moving)
  resume(Attempt {}, :restarted(current_attempt()))
  if plan is some(it) { motion.roll_back(it, pressed) }
}

pub fn ask_for_hint() {
  if @is_sealed { return }
  motion.end_roll()
  @is_hinted = true

  // As with digging, the save comes before the search.
  save(:played_on)
  @remark = :hinted(@game.hint() else panic("there's a hint until the town is sealed"))
}
