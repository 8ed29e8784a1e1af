// Keeps this tab up with what the others save.
import storage
import ./play
import ./saving

live watch = storage.watch(saving.save_key, on.outside_change: catch_up())

// Every save writes the whole attempt, so a tab that fell behind would erase another tab's turns.
fn catch_up() {
  saving.read_again()
  play.show_saved_game()
}

// A tab hears of other tabs' saves only between its tasks, and starting the page is a long one. The
// first sleep ends that, and the second lets the saves that came in meanwhile go first.
pub fn wait_for_news() {
  for _ in 0..2 { await sleep(0s) }
}
