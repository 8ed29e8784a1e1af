// One attempt at sealing a town.
import ./board { Board, Turn }
import ./solver { Route, is_shortest, played, seals, shortest_route }
import ./town { Town }

pub type Game { pub readonly town: Town, pub readonly board: Board, pub readonly turns: List<Turn> }
  // Stones only ever get where they are by the turns that were counted.
  claim @board == played(@town.start, @turns)
  // No turn is counted that was refused, or that came after the town was sealed.
  claim are_allowed(@town.start, @turns)

pub spec fn is_allowed(board: Board, turn: Turn) -> Bool {
  board.is_free(turn.stone) and not board.is_sealed()
}

pub spec fn are_allowed(start: Board, turns: [Turn]) -> Bool {
  last = turns.last() else return true
  earlier = turns[..turns.size - 1]
  are_allowed(start, earlier) and is_allowed(played(start, earlier), last)
}

pub type Outcome = turned | blocked(by: List<Int>) | already_sealed

pub data Hint { turn: Turn, turns_left: Int }

pub fn Game.new(town: Town) -> Game {
  claim result.town == town and result.board == town.start and result.turns.is_empty()

  Game { town, board: town.start, turns: [] }
}

pub fn Game.turn(edit self, turn: Turn) -> Outcome {
  require 0 <= turn.stone < @board.stones.size
  claim @town == old @town
  claim match result {
    :turned => old @board.is_free(turn.stone)
      and @board == old @board.after(turn)
      and @turns == old @turns + [turn]
    :blocked(by) => self == old self and by == @board.blockers(turn.stone) and not by.is_empty()
    :already_sealed => self == old self
  }

  claim (result == :already_sealed) == old @board.is_sealed()

  if @board.is_sealed() { return :already_sealed }
  if not @board.is_free(turn.stone) { return :blocked(@board.blockers(turn.stone)) }
  @board = @board.after(turn)
  @turns.push(turn)
  :turned
}

// Takes back the last turn, and returns the movement that did it.
pub fn Game.undo(edit self) -> Turn? {
  claim @town == old @town and (result is none) == old @turns.is_empty()
  claim match result {
    some(back) => @turns + [back.reversed()] == old @turns and @board == old @board.after(back)
    none => self == old self
  }

  last = try @turns.pop()
  proof board.turns_back(played(@town.start, @turns), last)
  @board = @board.after(last.reversed())
  last.reversed()
}

pub fn Game.hint(self) -> Hint? {
  // However the player has wandered, there's a hint until the town is sealed.
  claim (result is none) == @board.is_sealed()
  claim if result is some(hint) {
    any route: List<Turn> {
      is_shortest(@board, route) and route.first() == hint.turn and route.size == hint.turns_left
    }
  }

  // A hint never asks for a turn that would be refused.
  claim if result is some(hint) { @board.is_free(hint.turn.stone) }

  proof stays_sealable(@town.start, @turns, @town.solution)
  route = try shortest_route(@board)
  prove seals(@board, route[..0]) == @board.is_sealed()
  proof if route.size > 0 { plays_from_front(@board, route[0], route[1..]) }
  Hint { turn: try route.first(), turns_left: route.size }
}

// There are no dead ends, since each turn can be taken back.
proof fn stays_sealable(start: Board, turns: [Turn], solution: [Turn]) {
  require seals(start, solution)
  claim seals(played(start, turns), undo_and_solve(turns, solution))

  last = turns.last() else return
  earlier = turns[..turns.size - 1]
  stays_sealable(start, earlier, solution)
  board.turns_back(played(start, earlier), last)
  plays_from_front(played(start, turns), last.reversed(), undo_and_solve(earlier, solution))
}

// Takes back each of the turns, and then follows the solution.
spec fn undo_and_solve(turns: [Turn], solution: [Turn]) -> [Turn] {
  last = turns.last() else return solution
  [last.reversed()] + undo_and_solve(turns[..turns.size - 1], solution)
}

proof fn plays_from_front(start: Board, first: Turn, rest: [Turn]) {
  claim played(start, [first] + rest) == played(start.after(first), rest)

  if rest.size > 0 { plays_from_front(start, first, rest[..rest.size - 1]) }
}
