// A puzzle to play. There's no way to make a town that can't be sealed.
import ./board { Board, Turn }
import ./solver { can_be_sealed, is_shortest, seals, shortest_route }

pub type Town { pub readonly start: Board, pub readonly solution: List<Turn> }
  // Every town can be sealed from its starting position, and none begins sealed.
  claim is_shortest(@start, @solution) and not @start.is_sealed()

// Returns none if the board is sealed already, or never can be.
pub fn Town.of(start: Board) -> Town? {
  claim if result is some(town) { town.start == start }
  claim (result is none) == (start.is_sealed() or not can_be_sealed(start))

  if start.is_sealed() { return none }
  Town { start, solution: try shortest_route(start) }
}

pub fn Town.fewest_turns(self) -> Int {
  claim any route: List<Turn> { route.size == result and seals(@start, route) }
  claim every route: List<Turn> {
    if seals(@start, route) { route.size >= result }
  }

  @solution.size
}
