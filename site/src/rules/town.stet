// A puzzle to play. There's no way to make a town that can't be sealed.
import ./board { Board, Stone, Turn }
import ./solver { can_be_sealed, is_shortest, played, seals, shortest_route }

pub type Town { pub readonly start: Board, pub readonly solution: List<Turn> }
  // Every town can be sealed from its starting position, and none begins sealed.
  claim is_shortest(@start, @solution) and not @start.is_sealed()
  claim gives_pairs_work(@start.stones)

// Whether each pair has an open tunnel to cover, under one stone or the other.
pub fn gives_pairs_work(stones: [Stone]) -> Bool {
  stones.all(stone => {
    partner = stones.get(stone.rope?.partner else return true) else return false
    stone.scoops.meets(stone.tunnels) or partner.scoops.meets(partner.tunnels)
  })
}

// Returns none if the board is sealed already, or never can be, or has a pair with nothing to do.
pub fn Town.of(start: Board) -> Town? {
  claim if result is some(town) { town.start == start }
  claim (result is none)
    == (start.is_sealed() or not can_be_sealed(start) or not gives_pairs_work(start.stones))

  if start.is_sealed() or not gives_pairs_work(start.stones) { return none }
  Town { start, solution: try shortest_route(start) }
}

pub fn Town.fewest_turns(self) -> Int {
  claim any route: List<Turn> { route.size == result and seals(@start, route) }
  claim every route: List<Turn> {
    if seals(@start, route) { route.size >= result }
  }

  @solution.size
}

// No town can be sealed without turning each of its pairs.
pub proof fn every_pair_turns(town: Town, route: [Turn], stone: Int) {
  require town.start.rope_of(stone) is not none and seals(town.start, route)
  claim any turn in route { town.start.turns_with(stone, turn.stone) }

  stays_put(town.start, route)
}

// A stone moves only if it or its partner is turned.
proof fn stays_put(start: Board, route: [Turn]) {
  spec end = played(start, route)
  claim end.stones.size == start.stones.size
  claim every i, before in start.stones {
    end.stones[i].rope == before.rope
      and (end.stones[i] == before or any turn in route { start.turns_with(i, turn.stone) })
  }

  if route.size > 0 { stays_put(start, route[..route.size - 1]) }
}
