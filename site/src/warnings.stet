// A damaged save, and Stet's own notices, such as that there was no room to save.
import notices { Notice, Notices }
import ./play

pub view Warnings() {
  if play.loss is some(loss) {
    <p class="trouble damage" role="alert">
      if loss == :all_progress {
        "Your saved progress couldn't be read, so the game starts afresh."
      } else {
        "Some saved progress couldn't be read. The rest has been kept."
      }
    </p>
  }
  <Notices show={Trouble}/>
  <Notices status show={Trouble}/>
}

view Trouble(notice: Notice) {
  <div class="trouble">
    <span>{notice.text}</span>
    for offer in notice.choices key offer.choice {
      <notices.Button notice={notice} choice={offer.choice}>
        <span>{offer.label}</span>
      </notices.Button>
    }
  </div>
}
