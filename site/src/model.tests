// Runs any mix of turns, hints, Undo, Restart, reloads and visits in two tabs, and on a plain model
// of what README.md promises. The model shares only the proved board and solver with the page.
import random
import test_tabs { BrowserTab, css, open_tab, wait }
import ./helpers {
  choose_town, lamps, make_turns, open_muted, position, position_of_handles, spelled, tally,
}
import ./rules/atlas
import ./rules/board { Board, Turn }
import ./rules/sides { Way }
import ./rules/solver

with test_tabs

// Stray turns would seldom seal a town, so a wise turn is one on a shortest route.
type Step =
  | stray_turn
  | wise_turn
  | hint
  | undo
  | restart
  | reload
  | same_town
  | other_town
  | other_tab

const mix: [Step] = [
  :stray_turn, :stray_turn, :wise_turn, :wise_turn, :wise_turn, :wise_turn, :hint, :undo, :undo,
  :restart, :reload, :same_town, :other_town, :other_tab,
]

// It plays two of these towns at a time.
table Choice    | id: Int        | fewest: Int {
  doorstep      | 1              | 2
  three_sisters | 2              | 4
  ferry_steps   | atlas.river(1) | 5
}

data Play { turns: List<Turn> = [], is_hinted: Bool = false }

// All that a tab has to itself is its town and Restart's roll. The rest is the same in both.
data Tab { town: Int = 0, may_be_rolling: Bool = false }

data Model {
  towns: List<Choice> = [:doorstep, :three_sisters],
  front: Tab = Tab {},
  behind: Tab = Tab {},
  plays: List<Play> = [Play {}, Play {}],
  before_restart: List<Play?> = [none, none],
  lamps: List<Int> = [0, 0],
}

fn Model.town(self) -> Choice { @towns[@front.town] }

fn Model.board(self) -> Board {
  var board = atlas.place(@town().id).start
  for turn in @plays[@front.town].turns { board = board.after(turn) }
  board
}

fn Model.turn(edit self, turn: Turn) {
  if @board().is_sealed() or not @board().is_free(turn.stone) { return }
  @plays[@front.town].turns.push(turn)
  if not @board().is_sealed() { return }
  @before_restart[@front.town] = none
  play = @plays[@front.town]
  earned = if play.is_hinted { 1 } else if play.turns.size > @town().fewest { 2 } else { 3 }
  @lamps[@front.town] = max(@lamps[@front.town], earned)
}

// Returns whether that brought an earlier game back.
fn Model.undo(edit self) -> Bool {
  if @plays[@front.town].turns.pop() is not none { return false }
  @plays[@front.town] = @before_restart[@front.town].take() else return false
  true
}

fn Model.hint(edit self) {
  if @board().is_sealed() { return }
  @plays[@front.town].is_hinted = true
  if edit @before_restart[@front.town] is some(earlier) { earlier.is_hinted = true }
}

fn Model.restart(edit self) {
  @front.may_be_rolling = @board() != atlas.place(@town().id).start
  if not @plays[@front.town].turns.is_empty() { @before_restart[@front.town] = @plays[@front.town] }
  @plays[@front.town] = Play {}
}

fn take_step(tab: BrowserTab, edit model: Model, step: Step, stray: Turn) {
  if step != :other_tab { model.front.may_be_rolling = false }
  match step {
    :stray_turn | :wise_turn => {
      wise = solver.shortest_route(model.board())?.first() else stray
      turn = if step == :wise_turn { wise } else { stray }
      make_turns(tab, spelled([turn]))
      model.turn(turn)
    }
    :hint => {
      tab.press("h")
      model.hint()
    }
    :undo => {
      tab.press("u")
      is_back = model.undo()
      expect tab.has_text(css(".message"), "The earlier game is back.") == is_back
    }
    :restart => {
      tab.press("r")
      model.restart()
    }
    :reload => tab.reload()
    :same_town => choose_town(tab, atlas.name(model.town().id))
    :other_town => {
      model.front.town = 1 - model.front.town
      choose_town(tab, atlas.name(model.town().id))
    }
    :other_tab => model.front = replace(edit model.behind, copy model.front)
  }
}

fn expect_agreement(tab: BrowserTab, model: Model) {
  (play, board) = (model.plays[model.front.town], model.board())
  shown = if model.front.may_be_rolling { position_of_handles(tab) } else { position(tab) }
  expect shown == board.stones.map(stone => stone.scoops.list())
  expect tally(tab)[1..] == ["{play.turns.size}", "{model.town().fewest}"]
  expect lamps(tab) == "{model.lamps[model.front.town]} of 3 lamps"
  expect tab.count(css(".rooms.lit")) == if board.is_sealed() { 1 } else { 0 }
  expect tab.is_enabled("Undo")
    == (not play.turns.is_empty() or model.before_restart[model.front.town] is not none)
  expect tab.is_enabled("Restart") == (not play.turns.is_empty() or play.is_hinted)

  // Lamps only show the best attempt, so it's the praise that shows whether this one was hinted.
  expect tab.has_text(css(".message"), "without a hint") == (board.is_sealed() and play.is_hinted)
}

test "the page agrees with a plain model of positions, hints and lamps" {
  set_time_limit(3m)
  seed = each(0..12)
  var rng = random.new(seed), model = Model {}
  if seed >= 8 { model.towns[1] = :ferry_steps }
  var tabs = [open_muted(1), open_tab("/?town=1")]
  for _ in 0..100 {
    step = mix[rng.below(mix.size)]
    stray = Turn { stone: rng.below(model.board().stones.size), way: Way.all[rng.below(2)] }
    if step == :other_tab { tabs.reverse() }
    take_step(tabs[0], edit model, step, stray)
    expect_agreement(tabs[0], model)

    // Half of the players watch the roll to its end, and the others cut it short.
    if model.front.may_be_rolling and seed % 2 == 0 {
      wait(1500ms)
      model.front.may_be_rolling = false
      expect_agreement(tabs[0], model)
    }
  }
}

// Random steps seldom get back to a game that's been put aside, so this goes there each time.
test "whatever three steps follow a Restart, Undo leads back to the game that the model kept" {
  set_time_limit(3m)
  var model = Model {}, tabs = [open_muted(1), open_tab("/?town=1")]
  var steps: List<Step> = [:wise_turn, :restart]
  for _ in 0..3 {
    steps.push(each(Step.wise_turn, :hint, :restart, :reload, :other_town, :other_tab))
  }

  stray = Turn { stone: 1, way: :counterclockwise }
  for step in steps {
    if step == :other_tab { tabs.reverse() }
    take_step(tabs[0], edit model, step, stray)
  }

  expect_agreement(tabs[0], model)
  if model.front.town != 0 { take_step(tabs[0], edit model, :other_town, stray) }
  while model.before_restart[0] is not none { take_step(tabs[0], edit model, :undo, stray) }
  take_step(tabs[0], edit model, :wise_turn, stray)
  expect_agreement(tabs[0], model)
}
