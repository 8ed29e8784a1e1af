// The town's name, the score so far and the buttons.
import icons { Icon }
import ./play
import ./words

pub view Panel() {
  <section class="panel" aria-label="This town">
    <h2>{play.place.name}</h2>
    <Tally/>
    <Message/>
    <div class="buttons">
      <button disabled={play.game.turns.is_empty()} on.click={play.undo()}>
        <Icon name={icons.undo_2}/>"Undo"
      </button>
      <button disabled={play.game.turns.is_empty()} on.click={play.restart()}>
        <Icon name={icons.refresh_ccw}/>"Restart"
      </button>
      <button disabled={play.is_sealed} on.click={play.ask_for_hint()}>
        <Icon name={icons.lightbulb}/>"Hint"
      </button>
    </div>
  </section>
}

view Tally() {
  stones = play.game.board.stones
  open = stones.sum(stone => stone.open_tunnels().size)

  <dl class="tally">
    <div class.windy={open > 0}>
      <dt>"Tunnels open"</dt>
      <dd>"{open} of {stones.sum(stone => stone.tunnels.list().size)}"</dd>
    </div>
    <div><dt>"Turns"</dt><dd>{play.game.turns.size}</dd></div>
    <div><dt>"Fewest"</dt><dd>{play.game.town.fewest_turns()}</dd></div>
  </dl>
}

view Message() {
  <p class="message" role="status">
    match play.remark {
      some(:refused(stone, blockers)) => <span class="refusal">
        {words.refusal(stone, blockers)}
      </span>
      some(:hinted(hint)) => <span class="advice">{words.advice(hint)}</span>
      none if play.is_sealed => "Sealed. The lamps are lit."
      none => "{play.place.saying}"
    }
  </p>
}
