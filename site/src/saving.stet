// All that's read from the browser's storage or written there. This is how a turn gets there:
//
// 1. play.stet makes a Change, which has the town's whole game, and passes it to `save`.
// 2. The change joins `unsaved`, this tab's backlog (rules/backlog.stet).
// 3. `write_progress` reads the storage again, since another tab may have saved. Its text becomes a
//    Progress, less any damaged entries (rules/save_reader.stet).
// 4. The backlog's changes are made on top of that. What each does to a town's game, put-aside game
//    and lamps is in rules/progress.stet. The result is `saved`.
// 5. `saved` is written, and the backlog is emptied. If there's no room, the player is warned, and
//    the backlog waits for the next save.
import storage
import ./rules/backlog { Change }
import ./rules/progress { Progress }
import ./rules/save_reader

pub type Loss = some_progress | all_progress

// What a save is for. The opening is the visit that a link makes as the page starts.
type Occasion = opening | play | sound_switch

data Stored { text: Text? = none, progress: Progress = Progress {}, is_damaged: Bool = false }

pub const save_key = "progress"

// This slot is only for writing, since it stops reading once a save has failed. When it replaces a
// damaged text, it keeps that under "progress.unread".
live slot =
  storage.slot(save_key, Progress {}, from_text: save_reader.read_whole, shows_notice: false)

live sound = storage.slot("sound", true, shows_notice: false)

var stored = read(Storage.get(:local, save_key), Progress {})
var unsaved: List<Change> = []

// Stet's own notice of a failed save doesn't come back once it has been dismissed.
pub var warns_of_failure = false

// The opening's save replaces a damaged text before the player could read of it, so its loss is
// kept here until a later save has gone through.
var loss_at_opening: Loss? = none

// The progress that the page shows, whether or not there has been room for all of it.
pub live saved = backlog.made_on(@stored.progress, @unsaved)
pub live is_sound_on = @sound.value
pub live loss: Loss? = if @loss_at_opening is none { @loss_in_storage } else { @loss_at_opening }

live loss_in_storage: Loss? = if not @stored.is_damaged {
  none
} else if @saved == Progress {} {
  :all_progress
} else {
  :some_progress
}

fn read(text: Text?, known: Progress) -> Stored {
  found = text else return Stored {}
  if save_reader.read_whole(found) is some(progress) { return Stored { text, progress } }
  Stored { text, progress: save_reader.salvage(found, known), is_damaged: true }
}

pub fn read_again() {
  text = Storage.get(:local, save_key)
  if text != @stored.text { @stored = read(text, @stored.progress) }
}

// The change shows at once, and goes with the next save.
pub fn save_later(change: Change) { backlog.add(edit @unsaved, change) }

pub fn save(change: Change) {
  save_later(change)
  write(:play)
}

pub fn save_at_opening(change: Change) {
  @loss_at_opening = @loss_in_storage
  save_later(change)
  write(:opening)
}

pub fn toggle_sound() { write(:sound_switch) }

pub fn dismiss_warning() { @warns_of_failure = false }

// Whatever a save is for, it tries again all that has failed before.
fn write(occasion: Occasion) {
  if occasion == :sound_switch {
    @sound.set(not @is_sound_on)
  } else if @sound.has_failed {
    @sound.set(@is_sound_on)
  }

  if not @unsaved.is_empty() {
    write_progress()
    if occasion != :opening and not @slot.has_failed { @loss_at_opening = none }
  }

  @warns_of_failure = @sound.has_failed or @slot.has_failed
}

fn write_progress() {
  read_again()
  @slot.set(@saved)

  // A slot leaves a damaged text alone if it's given the value that it had before the damage.
  if @slot.has_failed or @slot.is_unreadable { return }
  @stored = Stored { text: Storage.get(:local, save_key), progress: @saved }
  @unsaved = []
}
