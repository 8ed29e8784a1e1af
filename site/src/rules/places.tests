import ./board { Board, Turn }
import ./samples { checksum_of }
import ./solver

// These were worked out by a separate program, which searched backward from the sealed positions.
expect named.map(place => place.town().fewest_turns())
  == [2, 4, 6, 8, 9, 11, 11, 13, 17, 19, 19, 23, 26, 29, 31, 40, 42, 50]

// So were these, but for R1 and R2, whose counts came with their designs from the game's owner.
expect named_river.map(place => place.town().fewest_turns()) == [5, 8, 13, 18, 27, 39]

test "every stone of every town has a part to play" {
  for place in named + named_river {
    solution = place.town().solution
    for stone in 0..place.start.stones.size {
      partner = place.start.rope_of(stone)?.partner
      expect solution.any(turn => turn.stone == stone or turn.stone == partner)
    }
  }
}

test "only river towns have ropes, the last two have both kinds, and none has over 12 stones" {
  expect named.all(place => place.start.stones.all(stone => stone.rope is none))
  for i, place in named_river {
    kinds = Set.of(place.start.stones.filter_map(stone => stone.rope?.kind))
    expect kinds.size == (if i < 4 { 1 } else { 2 }) and place.start.stones.size <= 12
  }
}

fn reopens(before: Board, after: Board) -> Bool {
  for i, stone in after.stones {
    was = before.stones[i].scoops
    if stone.tunnels.list().any(side => stone.scoops.has(side) and not was.has(side)) {
      return true
    }
  }

  false
}

fn can_be_sealed_without_reopening(start: Board) -> Bool {
  var seen = Set.of([start])
  var waiting: List<Board> = [start]
  while waiting.pop() is some(board) {
    if board.is_sealed() { return true }
    for turn in solver.free_turns(board) {
      next = board.after(turn)
      if reopens(board, next) or seen.has(next) { continue }
      seen.add(next)
      waiting.push(next)
    }
  }

  false
}

test "from the third town on, a sealed tunnel has to be opened again" {
  for i, place in named {
    expect can_be_sealed_without_reopening(place.start) == (i < 2)
  }
}

// A hint's search sees each position at most once, so this bounds it wherever the player has gone.
test "no town has so many positions that a hint would be slow" {
  set_time_limit(2m)
  start = (named + named_river)[each(0..24)].start
  var seen = Set.of([start])
  var waiting: List<Board> = [start]
  while waiting.pop() is some(board) {
    for turn in solver.free_turns(board) {
      if seen.add(board.after(turn)) { waiting.push(board.after(turn)) }
    }

    expect seen.size <= 2000
  }
}

test "the named towns are the ones that were first released" {
  expect checksum_of(named.map(place => place.start)) == 333_590_380
  expect checksum_of(named_river.map(place => place.start)) == 60_845_816
}
