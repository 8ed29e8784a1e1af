// The way from a game's position back to its start, for the stones to roll along on Restart.
import ./board { Board, Turn }
import ./game { Game }
import ./solver { free_turns, played }

// Each turn leads to the oldest position of the game that's one turn away, so detours are left out
// and no position comes twice.
pub fn way_back(game: Game) -> List<Turn> {
  claim played(game.board, result) == game.town.start
  claim every i, turn in result { played(game.board, result[..i]).is_free(turn.stone) }
  claim result.is_empty() == (game.board == game.town.start)
  claim if game.turns is [only] and not result.is_empty() { result == [only.reversed()] }

  reached = first_reached(game)
  var route = List<Turn>(), board = game.board
  while board != game.town.start {
    // A stone with two scoops in a line gets back either way round, and should go the way it came.
    var best = game.turns[turns_to(board, reached) - 1].reversed()
    for turn in free_turns(board) {
      count = reached.get(board.after(turn)) else continue
      if count < turns_to(board.after(best), reached) { best = turn }
    }

    route.push(best)
    board = board.after(best)
  }

  route
}

// Each position of the game, with the number of turns that had been made when it first came up.
fn first_reached(game: Game) -> Map<Board, Int> {
  var reached = Map<Board, Int>(), board = game.town.start
  reached[board] = 0
  for at, turn in game.turns {
    board = board.after(turn)
    if not reached.has(board) { reached[board] = at + 1 }
  }

  reached
}

fn turns_to(board: Board, reached: Map<Board, Int>) -> Int {
  reached.get(board) else panic("the game was never in that position")
}
