// The town's name, the score so far and the buttons.
import icons { Icon }
import ./lamps { LampRow }
import ./play
import ./rules/atlas
import ./saving
import ./visits
import ./words

pub view Panel() {
  <section class="panel" aria-label="This town" tabindex="-1">
    <div class="title">
      <h2><small>"Town {atlas.label(play.town_id)}"</small>{play.place.name}</h2>
      <LampRow lit={saving.saved.lamps_in(play.town_id)}/>
    </div>
    <Tally/>
    <Message/>
    <p class="how" class.needed={play.town_id == 1} class.done={play.is_sealed}>
      "Drag a stone round, or tap its left or right side."
    </p>
    <div class="buttons">
      <button disabled={not play.can_undo} on.click={play.undo()}>
        <Icon name={icons.undo_2}/>"Undo"
      </button>
      <button disabled={not play.can_restart} on.click={play.restart()}>
        <Icon name={icons.refresh_ccw}/>"Restart"
      </button>
      <Onward/>
      <small id="hint-cost" class.done={play.is_sealed}>
        "A hint limits this attempt to one lamp."
      </small>
    </div>
  </section>
}

// A hint costs lamps, so a second press on Next mustn't ask for one. presses.stet lists the other
// guards against stray presses, none of which would stop that.
view Onward() {
  fn go_on() {
    if play.is_sealed { visits.move_on() } else { play.ask_for_hint() }
  }

  // Each town has a button of its own, and when the last town's goes, its focus passes to the
  // panel. The count of clicks is for a triple click, whose third Stet can let by.
  <button
    key={play.town_id}
    class.primary={play.is_sealed}
    aria-describedby={if play.is_sealed { none } else { "hint-cost" }}
    on.click={if event.click_count < 2 { go_on() }}
  >
    if play.is_sealed {
      "Next"<Icon name={icons.arrow_right}/>
    } else {
      <Icon name={icons.lightbulb}/>"Hint"
    }
  </button>
}

view Tally() {
  open = play.game.board.open_tunnel_count()

  <dl class="tally">
    <div class.windy={open > 0}>
      <dt>"Tunnels open"</dt>
      <dd>"{open} of {play.game.board.tunnels().size}"</dd>
    </div>
    <div><dt>"Turns"</dt><dd>{play.game.turns.size}</dd></div>
    <div><dt>"Fewest"</dt><dd>{play.game.town.fewest_turns()}</dd></div>
  </dl>
}

view Message() {
  <p class="message" role="status">
    match play.remark {
      some(:marked(:refused(stone, blockers))) => <span class="refusal">
        {words.refusal(stone, play.game.board.rope_of(stone)?.partner, blockers)}
      </span>
      some(:marked(:hinted(hint))) => <span class="advice">{words.advice(hint)}</span>
      some(:brought_back) => {
        "The earlier game is back."
        if play.is_sealed { " "<Praise/> }
      }
      some(:no_such_town) => <span class="refusal">
        "There's no such town, so here is {play.place.name} instead."
      </span>
      none if play.is_sealed => <Praise/>
      none => "{play.place.saying}"
    }
  </p>
}

view Praise() {
  <span class="praise">{words.praise(play.lamps_earned, play.game)}</span>
}
