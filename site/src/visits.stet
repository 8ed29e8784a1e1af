// Going to a town, by a link, the map or Next, and the address that names it.
import router
import ./other_tabs
import ./play
import ./presses
import ./rules/atlas
import ./rules/backlog { Change }
import ./saving

pub var has_opened = false

// A link to a town comes before the one that was played last. Only a link makes a visit to save.
task open_first_town {
  asked = router.query("town")
  if atlas.linked(asked else "") is some(town) {
    await other_tabs.wait_for_news()
    arrive(town, is_by_link: true)
    return
  }

  enter(saving.saved.town)
  if asked is not none {
    play.report_no_such_town()
    show_address()
  }
}

pub fn go_to(town: Int) {
  arrive(town)
  show_address()
}

pub fn move_on() {
  if play.is_sealed { go_to(atlas.after(play.town_id)) }
}

// This order is what protects another tab's lamps. Digging can take seconds, in which this tab
// hears of no other's save, so a save after it would erase theirs. The visit is therefore saved
// first, and nothing is saved from then to the end of the event.
fn arrive(town: Int, is_by_link: Bool = false) {
  visit = Change { town }
  if is_by_link { saving.save_at_opening(visit) } else { saving.save(visit) }
  enter(town)
  relight()
}

fn enter(town: Int) {
  claim never uses Storage.set

  play.set_out(town)
  @has_opened = true
  presses.wait_for_town()
}

// A sealed game earns its lamps again, if a damaged save has lost them.
fn relight() {
  claim never uses Storage.set

  if play.lamps_earned > saving.saved.lamps_in(play.town_id) {
    saving.save_later(Change { town: play.town_id, earned: play.lamps_earned })
  }
}

fn show_address() {
  router.replace("?town={atlas.label(play.town_id).lower_ascii()}")
}
