// What a tab has to save. Changes that there was no room for wait in a list, and are made on top of
// whatever other tabs have saved by then.
import ./progress { Attempt, Lamps, Origin, Progress }

pub data Play { attempt: Attempt, origin: Origin }

// One that has no play is just a visit.
pub data Change { town: Int, earned: Lamps = 0, play: Play? = none }

fn Change.make(self, edit progress: Progress) {
  match @play {
    some(play) => progress.record(@town, play.attempt, @earned, play.origin)
    none => progress.visit(@town, @earned)
  }
}

pub fn made_on(take progress: Progress, changes: [Change]) -> Progress {
  // No lamp is lost, whichever tab earned it.
  claim every town: Int { result.lamps_in(town) >= old progress.lamps_in(town) }
  claim every change in changes { result.lamps_in(change.town) >= change.earned }

  // A town has the game that was last played in it here. If none was, its games are as they were.
  claim every town: Int {
    match last_play(changes, town) {
      some(play) => result.attempt_in(town) == play.attempt
      none => result.attempt_in(town) == old progress.attempt_in(town)
        and result.put_aside.get(town) == old progress.put_aside.get(town)
    }
  }

  for change in changes { change.make(edit progress) }
  progress
}

spec fn last_play(changes: [Change], town: Int) -> Play? {
  last = changes.last() else return none
  if last.town == town and last.play is not none { return last.play }
  last_play(changes[..changes.size - 1], town)
}

// Each play holds a whole game, so the list doesn't keep one for every turn.
pub fn add(edit changes: List<Change>, take change: Change) {
  if changes.last() is some(last) and change.replaces(last) { _ = changes.pop() }
  changes.push(change)
}

fn Change.replaces(self, earlier: Change) -> Bool {
  (some(play), some(before)) = (@play, earlier.play) else return false
  keeps_hint = play.attempt.is_hinted or not before.attempt.is_hinted
  @town == earlier.town and earlier.earned == 0 and before.origin == :played_on and keeps_hint
}

// A change is only dropped from the list if it would have made no difference.
pub proof fn replacing_loses_nothing(
  progress: Progress,
  earlier: Change,
  later: Change,
  town: Int,
) {
  require later.replaces(earlier)

  spec both = after(after(progress, earlier), later)
  spec one = after(progress, later)
  claim both.town == one.town and both.lamps_in(town) == one.lamps_in(town)
  claim both.attempts.get(town) == one.attempts.get(town)
  claim both.put_aside.get(town) == one.put_aside.get(town)
}

fn after(take progress: Progress, change: Change) -> Progress {
  change.make(edit progress)
  progress
}
