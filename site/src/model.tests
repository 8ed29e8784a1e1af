// Runs any mix of turns, hints, Undo, Restart, reloads, visits and full storage in two tabs, and on
// a plain model of what README.md promises. The model shares only the proved board and solver with
// the page.
import random
import test_tabs { BrowserTab, css, open_tab, wait }
import ./helpers {
  choose_town, fewest_turns, lamps, make_turns, open_muted, position, position_of_handles, spelled,
  turn_count, warns_of_failure,
}
import ./rules/atlas
import ./rules/board { Board, Turn }
import ./rules/sides { Way }
import ./rules/solver

with test_tabs

// Stray turns would seldom seal a town, so a wise turn is one on a shortest route.
type Step =
  | stray_turn
  | wise_turn
  | hint
  | undo
  | restart
  | reload
  | same_town
  | other_town
  | other_tab
  | fill_storage
  | free_storage
  | dismiss

const mix: [Step] = [
  :stray_turn, :stray_turn, :wise_turn, :wise_turn, :wise_turn, :wise_turn, :hint, :undo, :undo,
  :restart, :reload, :same_town, :other_town, :other_tab,
]

// It plays two of these towns at a time.
table Choice    | id: Int        | fewest: Int {
  doorstep      | 1              | 2
  three_sisters | 2              | 4
  ferry_steps   | atlas.river(1) | 5
}

data Play { turns: List<Turn> = [], is_hinted: Bool = false }

// All that's known of one town.
data Record { play: Play = Play {}, before_restart: Play? = none, lamps: Int = 0 }

// A town that a tab has played in since its last good save.
data Unsaved { record: Record, has_own_aside: Bool, has_hint: Bool }

data Tab {
  town: Int = 0,
  may_be_rolling: Bool = false,
  unsaved: List<Unsaved?> = [none, none],
  is_warning: Bool = false,
}

data Model {
  towns: List<Choice> = [:doorstep, :three_sisters],
  front: Tab = Tab {},
  behind: Tab = Tab {},
  stored: List<Record> = [Record {}, Record {}],
  last_town: Int = 0,
  is_full: Bool = false,
}

fn Model.town(self) -> Choice { @towns[@front.town] }

// The front tab's own game stands, with the best lamps, and the rest is as it's stored.
fn Model.record_of(self, town: Int) -> Record {
  own = @front.unsaved[town] else return @stored[town]
  var record = Record { ..own.record, lamps: max(own.record.lamps, @stored[town].lamps) }
  if own.has_own_aside { return record }
  record.before_restart = @stored[town].before_restart
  if own.has_hint and edit record.before_restart is some(earlier) { earlier.is_hinted = true }
  record
}

fn Model.record(self) -> Record { @record_of(@front.town) }

fn Model.board(self) -> Board { @board_after(@record().play) }

fn Model.board_after(self, play: Play) -> Board {
  var board = atlas.place(@town().id).start
  for turn in play.turns { board = board.after(turn) }
  board
}

// A save needs no room if it changes nothing.
fn Model.save(edit self) {
  records = List.filled_by(2, town => @record_of(town))
  @front.is_warning = @is_full and (records != @stored or @last_town != @front.town)
  if @front.is_warning { return }
  @stored = records
  @last_town = @front.town
  @front.unsaved = [none, none]
}

fn Model.keep(edit self, record: Record, sets_aside: Bool = false) {
  earlier = copy @front.unsaved[@front.town]
  if record != @record() {
    @front.unsaved[@front.town] = Unsaved {
      record,
      has_own_aside: sets_aside or earlier?.has_own_aside == true,
      has_hint: record.play.is_hinted or earlier?.has_hint == true,
    }
  }

  @save()
}

fn Model.turn(edit self, turn: Turn) {
  if @board().is_sealed() or not @board().is_free(turn.stone) { return }
  var record = @record()
  record.play.turns.push(turn)
  play = record.play
  if not @board_after(play).is_sealed() { return @keep(record) }
  earned = if play.is_hinted { 1 } else if play.turns.size > @town().fewest { 2 } else { 3 }
  @keep(Record { play, lamps: max(record.lamps, earned) }, sets_aside: true)
}

// Returns whether that brought an earlier game back.
fn Model.undo(edit self) -> Bool {
  var record = @record()
  is_back = record.play.turns.pop() is none
  if is_back { record.play = record.before_restart.take() else return false }
  @keep(record, sets_aside: is_back)
  is_back
}

fn Model.hint(edit self) {
  if @board().is_sealed() { return }
  var record = @record()
  record.play.is_hinted = true
  if edit record.before_restart is some(earlier) { earlier.is_hinted = true }
  @keep(record)
}

fn Model.restart(edit self) {
  @front.may_be_rolling = @board() != atlas.place(@town().id).start
  var record = @record()
  sets_aside = not record.play.turns.is_empty()
  if sets_aside { record.before_restart = record.play }
  record.play = Play {}
  @keep(record, sets_aside: sets_aside)
}

fn take_step(tab: BrowserTab, edit model: Model, step: Step, stray: Turn) {
  if step is not :other_tab | :fill_storage | :free_storage | :dismiss {
    model.front.may_be_rolling = false
  }

  match step {
    :stray_turn | :wise_turn => {
      wise = solver.shortest_route(model.board())?.first() else stray
      turn = if step == :wise_turn { wise } else { stray }
      make_turns(tab, spelled([turn]))
      model.turn(turn)
    }
    :hint => {
      tab.press("h")
      model.hint()
    }
    :undo => {
      tab.press("u")
      is_back = model.undo()
      expect tab.has_text(css(".message"), "The earlier game is back.") == is_back
    }
    :restart => {
      tab.press("r")
      model.restart()
    }
    :reload => {
      tab.reload()
      model.front = Tab { town: model.front.town }
      model.save()
    }
    :same_town | :other_town => {
      if step == :other_town { model.front.town = 1 - model.front.town }
      choose_town(tab, atlas.name(model.town().id))
      model.save()
    }
    :other_tab => model.front = replace(edit model.behind, copy model.front)
    :fill_storage | :free_storage => {
      model.is_full = step == :fill_storage
      tab.set_storage_full(model.is_full)
    }
    :dismiss => {
      if model.front.is_warning { tab.click("Dismiss") }
      model.front.is_warning = false
    }
  }
}

fn expect_agreement(tab: BrowserTab, model: Model) {
  (record, board) = (model.record(), model.board())
  play = record.play
  shown = if model.front.may_be_rolling { position_of_handles(tab) } else { position(tab) }
  expect shown == board.stones.map(stone => stone.scoops.list())
  expect turn_count(tab) == play.turns.size and fewest_turns(tab) == model.town().fewest
  expect lamps(tab) == "{record.lamps} of 3 lamps"
  expect tab.count(css(".rooms.lit")) == if board.is_sealed() { 1 } else { 0 }
  expect warns_of_failure(tab) == model.front.is_warning
  expect tab.is_enabled("Undo") == (not play.turns.is_empty() or record.before_restart is not none)
  expect tab.is_enabled("Restart") == (not play.turns.is_empty() or play.is_hinted)

  // Lamps only show the best attempt, so it's the praise that shows whether this one was hinted.
  expect tab.has_text(css(".message"), "without a hint") == (board.is_sealed() and play.is_hinted)
}

test "the page agrees with a plain model of positions, hints and lamps" {
  set_time_limit(3m)
  seed = each(0..12)
  var rng = random.new(seed), model = Model {}
  if seed >= 8 { model.towns[1] = :ferry_steps }
  var tabs = [open_muted(1), open_tab("/?town=1")]
  for _ in 0..100 {
    step = mix[rng.below(mix.size)]
    stray = Turn { stone: rng.below(model.board().stones.size), way: Way.all[rng.below(2)] }
    if step == :other_tab { tabs.reverse() }
    take_step(tabs[0], edit model, step, stray)
    expect_agreement(tabs[0], model)

    // Half of the players watch the roll to its end, and the others cut it short.
    if model.front.may_be_rolling and seed % 2 == 0 {
      wait(1500ms)
      model.front.may_be_rolling = false
      expect_agreement(tabs[0], model)
    }
  }
}

const mix_with_storage: [Step] = [
  :stray_turn, :wise_turn, :wise_turn, :wise_turn, :hint, :undo, :undo, :restart, :other_town,
  :other_tab, :other_tab, :fill_storage, :free_storage, :dismiss, :dismiss,
]

test "however storage fills and empties, each failure warns and the next good save keeps it all" {
  set_time_limit(3m)
  var rng = random.new(each(0..10)), model = Model {}
  var tabs = [open_muted(2), open_tab("/?town=1")]
  tabs[0].visit("/?town=1")
  var steps = List<Step>()
  for _ in 0..5 {
    // Each round begins with a failure, after which the other tab has room.
    steps += [:fill_storage, :wise_turn, :restart, :wise_turn, :free_storage, :other_tab]
    for _ in 0..14 {
      steps.push(mix_with_storage[rng.below(mix_with_storage.size)])
    }
  }

  steps += [:free_storage, :same_town, :other_tab, :same_town, :reload, :other_town]
  for step in steps {
    stray = Turn { stone: rng.below(model.board().stones.size), way: Way.all[rng.below(2)] }
    if step == :other_tab { tabs.reverse() }
    take_step(tabs[0], edit model, step, stray)
    expect_agreement(tabs[0], model)
  }
}

// Random steps seldom get back to a game that's been put aside, so this goes there each time.
test "whatever three steps follow a Restart, Undo leads back to the game that the model kept" {
  set_time_limit(3m)
  var model = Model {}, tabs = [open_muted(1), open_tab("/?town=1")]
  var steps: List<Step> = [:wise_turn, :restart]
  for _ in 0..3 {
    steps.push(each(Step.wise_turn, :hint, :restart, :reload, :other_town, :other_tab))
  }

  stray = Turn { stone: 1, way: :counterclockwise }
  for step in steps {
    if step == :other_tab { tabs.reverse() }
    take_step(tabs[0], edit model, step, stray)
  }

  expect_agreement(tabs[0], model)
  if model.front.town != 0 { take_step(tabs[0], edit model, :other_town, stray) }
  while model.record().before_restart is not none { take_step(tabs[0], edit model, :undo, stray) }
  take_step(tabs[0], edit model, :wise_turn, stray)
  expect_agreement(tabs[0], model)
}
