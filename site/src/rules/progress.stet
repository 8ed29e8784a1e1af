// What's remembered between visits. Towns are known by their numbers, which start at 1.
import json { Json }
import ./board { Turn }
import ./game { Game }
import ./solver
import ./town { Town }

pub const most_lamps = 3

pub type Lamps = Int where 0 <= it <= most_lamps

// A position isn't saved, only the turns that led to it, so no save can make stones overlap.
pub data Attempt { turns: List<Turn> = [], is_hinted: Bool = false }
Attempt is Json

pub data Progress {
  town: Int = 1,
  attempts: Map<Int, Attempt> = Map(),
  lamps: Map<Int, Lamps> = Map(),
}

Progress is Json

// One lamp is for sealing the town, two for doing it unaided, and three for wasting no turn either.
pub fn lamps_for(game: Game, is_hinted: Bool) -> Lamps {
  claim (result > 0) == game.board.is_sealed()
  claim (result > 1) == (game.board.is_sealed() and not is_hinted)
  claim (result == 3) == (not is_hinted and solver.is_shortest(game.town.start, game.turns))

  if not game.board.is_sealed() { return 0 }
  if is_hinted { return 1 }
  if game.turns.size > game.town.fewest_turns() { 2 } else { 3 }
}

pub fn Progress.lamps_in(self, town: Int) -> Lamps {
  claim if @lamps.has(town) { @lamps.get(town) == result } else { result == 0 }

  @lamps.get(town) else 0
}

pub fn Progress.all_lamps(self) -> Int { @lamps.values().sum(lamps => Int(lamps)) }

pub fn Progress.visited(self) -> List<Int> { @attempts.keys().sorted() }

pub fn Progress.first_unvisited(self, from: Int) -> Int {
  var town = from
  while @attempts.has(town) { town += 1 }
  town
}

pub fn Progress.record(edit self, town: Int, attempt: Attempt, earned: Lamps) {
  // Lamps that have been earned are never lost.
  claim @lamps_in(town) == max(old @lamps_in(town), earned)
  claim every other: Int { other == town or @lamps_in(other) == old @lamps_in(other) }
  claim @all_lamps() == old @all_lamps() + @lamps_in(town) - old @lamps_in(town)

  @town = town
  @attempts[town] = attempt
  if earned > @lamps_in(town) { @lamps[town] = earned }
}

// Plays the saved turns again. Any that the rules refuse are left out.
pub fn Attempt.replay(self, town: Town) -> Game {
  claim result.town == town

  var game = Game(town)
  for turn in @turns {
    if game.board.is_free(turn.stone) { _ = game.turn(turn) }
  }

  game
}
