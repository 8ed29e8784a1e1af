// Trouble with the browser's storage.
import ./play
import ./rules/progress { Progress }

pub view Warnings() {
  if play.is_damaged {
    <p class="damage" role="alert">
      if play.saved == Progress {} {
        "Your saved progress couldn't be read, so the game starts afresh."
      } else {
        "Some saved progress couldn't be read. The rest has been kept."
      }
    </p>
  }
}
