import icons { Icon }
import widgets/shortcuts
import widgets/tooltips
import ./commands { Deed }
import ./help { Help }
import ./panel { Panel }
import ./play
import ./saving
import ./scene/scene { Scene }
import ./town_map { TownMap }
import ./visits
import ./warnings { Warnings }

// No handler saves but through `write`, which keeps what has failed and warns of it.
claim never uses Storage.set except [saving.write]

type Overlay = towns | help

var overlay: Overlay? = none

fn run(deed: Deed) {
  match deed {
    :undo => play.undo()
    :restart => play.restart()
    :hint => play.ask_for_hint()
    :next => visits.move_on()
    :towns => @overlay = :towns
    :sound => saving.toggle_sound()
    :help => @overlay = :help
  }
}

view Page() {
  var listener = shortcuts.Listener()

  // A key that's held acts once, or U would take back a whole game in a second. presses.stet lists
  // the other guards against stray presses.
  fn press(event: KeyEvent) {
    if @listener.press(event, commands.all) is some(deed) and not event.repeat { run(deed) }
  }

  if not visits.has_opened { return }

  <main class="dark" on.keydown={press(event)}>
    <header>
      <h1>"Roll the Stone Doors"</h1>
      <button
        class="icon"
        aria-label="Sound"
        aria-pressed={saving.is_sound_on}
        data-tip="Sound"
        on.click={run(:sound)}
      >
        <Icon name={if saving.is_sound_on { icons.volume_2 } else { icons.volume_x }}/>
      </button>
      <button class="icon" aria-label="How to play" data-tip="How to play" on.click={run(:help)}>
        <Icon name={icons.circle_question_mark}/>
      </button>
      <button on.click={run(:towns)}><Icon name={icons.map}/>"Towns"</button>
    </header>
    <div class="stage"><Scene/></div>
    <div class="warnings"><Warnings/></div>
    <div class="dock"><Panel/></div>
    if @overlay == :towns { <TownMap on.close={@overlay = none}/> }
    if @overlay == :help { <Help on.close={@overlay = none}/> }
    <tooltips.Tooltips/>
  </main>
}
