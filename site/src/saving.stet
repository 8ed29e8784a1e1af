// What the browser keeps, and what this tab hasn't yet been able to save there.
import storage
import ./rules/backlog { Change }
import ./rules/progress { Progress }
import ./rules/save_reader

pub type Loss = some_progress | all_progress

data Stored { text: Text? = none, progress: Progress = Progress {}, is_damaged: Bool = false }

pub const save_key = "progress"

// This slot is only for writing, since it stops reading once a save has failed. When it replaces a
// damaged text, it keeps that under "progress.unread".
live slot =
  storage.slot(save_key, Progress {}, from_text: save_reader.read_whole, shows_notice: false)

live sound = storage.slot("sound", true, shows_notice: false)

var stored = read(Storage.get(:local, save_key), Progress {})
var unsaved: List<Change> = []

// Stet's own notice of a failed save doesn't come back once it has been dismissed.
pub var warns_of_failure = false

// A link writes a good save before the player could read of the damage, so this outlasts that one.
var loss_at_opening: Loss? = none

pub live saved = backlog.made_on(@stored.progress, @unsaved)
pub live is_sound_on = @sound.value

pub live loss: Loss? = if @loss_at_opening is not none or not @stored.is_damaged {
  @loss_at_opening
} else if @saved == Progress {} {
  :all_progress
} else {
  :some_progress
}

fn read(text: Text?, known: Progress) -> Stored {
  found = text else return Stored {}
  if save_reader.read_whole(found) is some(progress) { return Stored { text, progress } }
  Stored { text, progress: save_reader.salvage(found, known), is_damaged: true }
}

pub fn read_again() {
  text = Storage.get(:local, save_key)
  if text != @stored.text { @stored = read(text, @stored.progress) }
}

// A tab hears of other tabs' saves only between its tasks, and starting the page is a long one. The
// first sleep ends that, and the second lets the saves that came in meanwhile go first.
pub fn hear_other_tabs() {
  for _ in 0..2 { await sleep(0s) }
}

pub fn save(change: Change) {
  save_later(change)
  write(@is_sound_on)
}

// The change shows at once, and goes with the next save.
pub fn save_later(change: Change) { backlog.add(edit @unsaved, change) }

pub fn save_at_opening(change: Change) {
  found = @loss
  save(change)
  @loss_at_opening = found
}

pub fn toggle_sound() { write(not @is_sound_on) }

pub fn dismiss_warning() { @warns_of_failure = false }

// Every save tries again all that has failed before.
fn write(is_sound_on: Bool) {
  if is_sound_on != @is_sound_on or @sound.has_failed { @sound.set(is_sound_on) }
  if not @unsaved.is_empty() { write_progress() }
  @warns_of_failure = @sound.has_failed or @slot.has_failed
}

fn write_progress() {
  read_again()
  @slot.set(@saved)
  if @slot.has_failed { return }
  @loss_at_opening = none

  // A slot leaves a damaged text alone if it's given the value that it had before the damage.
  if @slot.is_unreadable { return }
  @stored = Stored { text: Storage.get(:local, save_key), progress: @saved }
  @unsaved = []
}
