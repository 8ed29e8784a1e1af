// A damaged save, one that there was no room for, and Stet's own notices.
import notices { Notice, Notices }
import ./saving

pub view Warnings() {
  if saving.loss is some(loss) {
    <p class="trouble damage" role="alert">
      if loss == :all_progress {
        "Your saved progress couldn't be read, so the game starts afresh."
      } else {
        "Some saved progress couldn't be read. The rest has been kept."
      }
    </p>
  }
  if saving.warns_of_failure {
    <div class="trouble" role="alert">
      <span>"Your changes couldn't be saved on this device."</span>
      <button on.click={saving.dismiss_warning()}><span>"Dismiss"</span></button>
    </div>
  }
  <Notices show={Trouble}/>
  <Notices status show={Trouble}/>
}

view Trouble(notice: Notice) {
  <div class="trouble">
    <span>{notice.text}</span>
    for offer in notice.choices key offer.choice {
      <notices.Button notice={notice} choice={offer.choice}>
        <span>{offer.label}</span>
      </notices.Button>
    }
  </div>
}
