// What's remembered between visits, and what a game or a visit does to it. Towns are known by the
// ids that atlas.stet gives them.
import json { Json }
import ./board { Board, Turn }
import ./game { Game, are_allowed, is_allowed }
import ./solver { played }
import ./town { Town }

pub const most_lamps = 3

pub type Lamps = Int where 0 <= it <= most_lamps

// A position isn't saved, only the turns that led to it, so no save can make stones overlap.
pub data Attempt { turns: List<Turn> = [], is_hinted: Bool = false }
Attempt is Json

pub data Progress {
  town: Int = 1,
  attempts: Map<Int, Attempt> = Map(),
  lamps: Map<Int, Lamps> = Map(),
  // Restart is easy to press by mistake, so each town keeps the game that it last put aside.
  put_aside: Map<Int, Attempt> = Map(),
}

Progress is Json

// How an attempt follows from the one before it in the same town.
pub type Origin = played_on | restarted(earlier: Attempt) | brought_back

// One lamp is for sealing the town, two for doing it unaided, and three for wasting no turn either.
pub fn lamps_for(game: Game, is_hinted: Bool) -> Lamps {
  claim (result > 0) == game.board.is_sealed()
  claim (result > 1) == (game.board.is_sealed() and not is_hinted)
  claim (result == 3) == (not is_hinted and solver.is_shortest(game.town.start, game.turns))

  if not game.board.is_sealed() { return 0 }
  if is_hinted { return 1 }
  if game.turns.size > game.town.fewest_turns() { 2 } else { 3 }
}

pub fn Progress.lamps_in(self, town: Int) -> Lamps {
  claim if @lamps.has(town) { @lamps.get(town) == result } else { result == 0 }

  @lamps.get(town) else 0
}

pub fn Progress.all_lamps(self) -> Int { @lamps.values().sum(lamps => Int(lamps)) }

pub fn Progress.attempt_in(self, town: Int) -> Attempt {
  claim if @attempts.has(town) { @attempts.get(town) == result }
  claim if not @attempts.has(town) { result.turns.is_empty() and not result.is_hinted }

  @attempts.get(town) else Attempt {}
}

// A town that a link has opened has no attempt until it's played, so the current one is added.
pub fn Progress.visited(self, current: Int) -> List<Int> {
  (@attempts.keys().filter(town => town != current) + [current]).sorted()
}

pub fn Progress.record(edit self, town: Int, attempt: Attempt, earned: Lamps, origin: Origin) {
  // Lamps that have been earned are never lost.
  claim @lamps_in(town) == max(old @lamps_in(town), earned)
  claim every other: Int { other == town or @lamps_in(other) == old @lamps_in(other) }
  claim @all_lamps() == old @all_lamps() + @lamps_in(town) - old @lamps_in(town)

  // Playing in one town leaves the position in every other as it was.
  claim @town == town and @attempt_in(town) == attempt
  claim every other: Int {
    other == town or @attempts.get(other) == old @attempts.get(other)
  }

  // A game that's put aside stays in its town, with every turn, until it's brought back, the town
  // is sealed, or Restart puts aside another that has a turn. Any hint meanwhile counts against it.
  spec waiting = match origin {
    :restarted(earlier) if earlier.turns.size > 0 => some(earlier)
    else => old @put_aside.get(town)
  }

  claim @put_aside.has(town) == (waiting is not none and origin != :brought_back and earned == 0)
  claim if @put_aside.get(town) is some(kept) and waiting is some(game) {
    kept.turns == game.turns and kept.is_hinted == (game.is_hinted or attempt.is_hinted)
  }

  claim every other: Int {
    other == town or @put_aside.get(other) == old @put_aside.get(other)
  }

  @town = town
  @attempts[town] = attempt
  if earned > @lamps_in(town) { @lamps[town] = earned }
  if origin is :restarted(earlier) and not earlier.turns.is_empty() { @put_aside[town] = earlier }
  if origin == :brought_back or earned > 0 { _ = @put_aside.swap_remove(town) }
  if attempt.is_hinted and edit @put_aside.get(town) is some(kept) { kept.is_hinted = true }
}

pub fn Progress.visit(edit self, town: Int, earned: Lamps) {
  claim @town == town and @attempts.has(town)
  claim @lamps_in(town) == max(old @lamps_in(town), earned)
  claim every other: Int { other == town or @lamps_in(other) == old @lamps_in(other) }

  // A visit changes no game, so it can't undo what another tab has played.
  claim every any_town: Int { @attempt_in(any_town) == old @attempt_in(any_town) }
  claim @put_aside == old @put_aside

  @town = town
  if not @attempts.has(town) { @attempts[town] = Attempt {} }
  if earned > @lamps_in(town) { @lamps[town] = earned }
}

pub fn Attempt.of(game: Game, is_hinted: Bool) -> Attempt {
  Attempt { turns: game.turns, is_hinted }
}

// Plays the saved turns again. Any that the rules refuse are left out.
pub fn Attempt.replay(self, town: Town) -> Game {
  claim never panics
  claim result.town == town and result.turns == without_refused(town.start, @turns)

  var game = Game(town)
  for at, turn in @turns {
    invariant game.town == town and game.turns == without_refused(town.start, @turns[..at])

    if game.board.is_free(turn.stone) { _ = game.turn(turn) }
  }

  game
}

// The turns that the rules allow, when these are tried in order.
spec fn without_refused(start: Board, turns: [Turn]) -> [Turn] {
  claim if are_allowed(start, turns) { result == turns }

  last = turns.last() else return []
  kept = without_refused(start, turns[..turns.size - 1])
  if is_allowed(played(start, kept), last) { kept + [last] } else { kept }
}

// However long a game is, it comes back just as it was left.
pub proof fn comes_back(
  before: Progress,
  town: Int,
  game: Game,
  is_hinted: Bool,
  earned: Lamps,
  origin: Origin,
) {
  spec attempt =
    recorded(before, town, Attempt.of(game, is_hinted), earned, origin).attempt_in(town)
  claim attempt.replay(game.town) == game and attempt.is_hinted == is_hinted
}

// A stray Restart, and whatever play follows it short of sealing the town, costs no turn of the
// game. Nor is it a way to earn more than one lamp with a hint.
pub proof fn outlasts_restart(
  before: Progress,
  town: Int,
  game: Game,
  is_hinted: Bool,
  later: Attempt,
) {
  require game.turns.size > 0

  spec restarted = recorded(before, town, Attempt {}, 0, :restarted(Attempt.of(game, is_hinted)))
  claim recorded(restarted, town, later, 0, :played_on).put_aside.get(town) is some(kept)
    and kept.replay(game.town) == game
    and (lamps_for(game, kept.is_hinted) <= 1 or not (is_hinted or later.is_hinted))
}

fn recorded(
  take progress: Progress,
  town: Int,
  attempt: Attempt,
  earned: Lamps,
  origin: Origin,
) -> Progress {
  progress.record(town, attempt, earned, origin)
  progress
}

// The browser keeps it as JSON, which loses nothing.
pub proof fn reads_back(progress: Progress) {
  claim json.try_decode<Progress>(json.encode(progress)) == progress
}
