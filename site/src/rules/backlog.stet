// The changes that a tab has yet to save. Those that there was no room for wait in a list, and are
// made on top of whatever other tabs have saved by then.
import ./progress { Attempt, Lamps, Origin, Progress }

// A town's whole game, as it stood once the player had acted.
pub data Snapshot { attempt: Attempt, origin: Origin }

// One that has no snapshot is just a visit.
pub data Change { town: Int, earned: Lamps = 0, snapshot: Snapshot? = none }

fn Change.make(self, edit progress: Progress) {
  match @snapshot {
    some(snapshot) => progress.record(@town, snapshot.attempt, @earned, snapshot.origin)
    none => progress.visit(@town, @earned)
  }
}

pub fn made_on(take progress: Progress, changes: [Change]) -> Progress {
  // No lamp is lost, whichever tab earned it.
  claim every town: Int { result.lamps_in(town) >= old progress.lamps_in(town) }
  claim every change in changes { result.lamps_in(change.town) >= change.earned }

  // A town has the game that was last played in it here. If none was, its games are as they were.
  claim every town: Int {
    match last_snapshot(changes, town) {
      some(snapshot) => result.attempt_in(town) == snapshot.attempt
      none => result.attempt_in(town) == old progress.attempt_in(town)
        and result.put_aside.get(town) == old progress.put_aside.get(town)
    }
  }

  for change in changes { change.make(edit progress) }
  progress
}

spec fn last_snapshot(changes: [Change], town: Int) -> Snapshot? {
  last = changes.last() else return none
  if last.town == town and last.snapshot is not none { return last.snapshot }
  last_snapshot(changes[..changes.size - 1], town)
}

// Each snapshot holds a whole game, so the list doesn't keep one for every turn.
pub fn add(edit changes: List<Change>, take change: Change) {
  if changes.last() is some(last) and change.replaces(last) { _ = changes.pop() }
  changes.push(change)
}

fn Change.replaces(self, earlier: Change) -> Bool {
  (some(snapshot), some(before)) = (@snapshot, earlier.snapshot) else return false
  keeps_hint = snapshot.attempt.is_hinted or not before.attempt.is_hinted
  @town == earlier.town and earlier.earned == 0 and before.origin == :played_on and keeps_hint
}

// A change is only dropped from the list if it would have made no difference.
pub proof fn replacing_loses_nothing(
  progress: Progress,
  earlier: Change,
  later: Change,
  town: Int,
) {
  require later.replaces(earlier)

  spec both = after(after(progress, earlier), later)
  spec one = after(progress, later)
  claim both.town == one.town and both.lamps_in(town) == one.lamps_in(town)
  claim both.attempts.get(town) == one.attempts.get(town)
  claim both.put_aside.get(town) == one.put_aside.get(town)
}

fn after(take progress: Progress, change: Change) -> Progress {
  change.make(edit progress)
  progress
}
