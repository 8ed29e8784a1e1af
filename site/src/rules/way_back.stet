// The way from a game's position back to its start, for the stones to roll along on Restart.
import ./board { Board, Turn }
import ./game { Game, are_allowed }
import ./solver { free_turns, played }

// Each turn leads to the oldest position of the game that's one turn away, so detours are left out
// and no position comes twice.
pub fn way_back(game: Game) -> List<Turn> {
  claim played(game.board, result) == game.town.start
  claim every i, turn in result { played(game.board, result[..i]).is_free(turn.stone) }
  claim result.is_empty() == (game.board == game.town.start)
  claim if game.turns is [only] and not result.is_empty() { result == [only.reversed()] }

  reached = first_reached(game)
  var route = List<Turn>(), board = game.board
  while board != game.town.start {
    invariant board == played(game.board, route)
    invariant if game.turns is [only] {
      route.is_empty() or (route == [only.reversed()] and board == game.town.start)
    }

    // A stone with two scoops in a line gets back either way round, and should go the way it came.
    var best = game.turns[turns_to(board, reached) - 1].reversed()
    proof can_take_back(game.town.start, game.turns, turns_to(board, reached))
    for turn in free_turns(board) {
      invariant board.is_free(best.stone)
      invariant if game.turns is [only] { best == only.reversed() }

      count = reached.get(board.after(turn)) else continue
      if count < turns_to(board.after(best), reached) { best = turn }
    }

    route.push(best)
    board = board.after(best)
  }

  route
}

// Each position of the game, with the number of turns that had been made when it first came up.
fn first_reached(game: Game) -> Map<Board, Int> {
  claim result.get(game.town.start) == 0
  claim every position, count in result {
    0 <= count <= game.turns.size and position == played(game.town.start, game.turns[..count])
  }

  var reached = Map<Board, Int>(), board = game.town.start
  reached[board] = 0
  for at, turn in game.turns {
    invariant board == played(game.town.start, game.turns[..at])

    board = board.after(turn)
    if not reached.has(board) { reached[board] = at + 1 }
  }

  reached
}

fn turns_to(board: Board, reached: Map<Board, Int>) -> Int {
  reached.get(board) else panic("the game was never in that position")
}

// After any of a game's turns, that turn can be taken back.
proof fn can_take_back(start: Board, turns: [Turn], count: Int) {
  require are_allowed(start, turns) and 1 <= count <= turns.size

  spec position = played(start, turns[..count])
  claim position.is_free(turns[count - 1].stone)
  claim position.after(turns[count - 1].reversed()) == played(start, turns[..count - 1])

  if count < turns.size { can_take_back(start, turns[..turns.size - 1], count) }
  board.turns_back(played(start, turns[..count - 1]), turns[count - 1])
}
