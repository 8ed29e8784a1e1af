// Finds a shortest way to seal a board, by a breadth-first search.
import ./board { Board, Turn }

// The board after each turn of a route has been tried in order.
pub spec fn played(board: Board, route: [Turn]) -> Board {
  last = route.last() else return board
  played(board, route[..route.size - 1]).after(last)
}

pub spec fn seals(board: Board, route: [Turn]) -> Bool { played(board, route).is_sealed() }

// Unlike a plain list, this may be of any length at all.
pub spec data Route { turns: List<Turn> }

pub spec fn can_be_sealed(board: Board) -> Bool {
  any route: Route { seals(board, route.turns) }
}

// The route seals the board, and no route with fewer turns does.
pub spec fn is_shortest(board: Board, route: [Turn]) -> Bool {
  seals(board, route)
    and every other: List<Turn> { other.size >= route.size or not seals(board, other) }
}

pub fn free_turns(board: Board) -> List<Turn> {
  claim every turn: Turn { result.has(turn) == board.is_free(turn.stone) }

  var turns = List<Turn>()
  for stone in 0..board.stones.size {
    invariant every turn: Turn {
      turns.has(turn) == (turn.stone < stone and board.is_free(turn.stone))
    }

    if board.is_free(stone) {
      turns.push(Turn { stone, way: :clockwise })
      turns.push(Turn { stone, way: :counterclockwise })
    }
  }

  turns
}

// A board that the search has reached, and the way there.
data Trail { board: Board, route: List<Turn> }

// Returns none if nothing can seal the board.
pub fn shortest_route(start: Board) -> List<Turn>? {
  claim if result is some(route) { is_shortest(start, route) }
  claim (result is none) == not can_be_sealed(start)

  var seen = Set.of([start])
  var frontier: List<Trail> = [Trail { board: start, route: [] }]
  spec var depth = 0
  while not frontier.is_empty() {
    invariant depth >= 0
    invariant every trail in frontier {
      trail.route.size == depth and played(start, trail.route) == trail.board
    }

    invariant every route: List<Turn> {
      if route.size <= depth { seen.has(played(start, route)) }
    }

    invariant every route: List<Turn> {
      if route.size < depth { not seals(start, route) }
    }

    invariant every board in seen {
      is_done(board, seen) or any trail in frontier { trail.board == board }
    }

    if frontier.first_where(trail => trail.board.is_sealed()) is some(trail) { return trail.route }

    frontier = advance(frontier, edit seen)
    spec depth += 1
  }

  prove every route: Route { seen.has(played(start, route.turns)) } by {
    stays_within(start, route.turns, seen)
  }

  none
}

// No route leaves a set of boards that no single turn leaves.
proof fn stays_within(start: Board, route: [Turn], seen: Set<Board>) {
  require seen.has(start) and every board in seen { is_done(board, seen) }
  claim seen.has(played(start, route))

  if route.size > 0 { stays_within(start, route[..route.size - 1], seen) }
}

// The search has nothing more to learn from this board.
spec fn is_done(board: Board, seen: Set<Board>) -> Bool {
  not board.is_sealed() and every turn: Turn { seen.has(board.after(turn)) }
}

// Extends each trail by every turn that leads to a board that hasn't been seen.
fn advance(frontier: [Trail], edit seen: Set<Board>) -> List<Trail> {
  proved require every trail in frontier { seen.has(trail.board) }
  claim every board in old seen { seen.has(board) }
  claim every trail in frontier {
    every turn: Turn { seen.has(trail.board.after(turn)) }
  }

  claim every board in seen {
    (old seen).has(board) or any trail in result { trail.board == board }
  }

  claim every trail in result {
    seen.has(trail.board) and any from in frontier {
      any turn: Turn {
        trail.board == from.board.after(turn) and trail.route == from.route + [turn]
      }
    }
  }

  var next = List<Trail>()
  for trail in frontier {
    for turn in free_turns(trail.board) {
      board = trail.board.after(turn)
      if seen.has(board) { continue }
      seen.add(board)
      next.push(Trail { board, route: trail.route + [turn] })
    }
  }

  next
}
