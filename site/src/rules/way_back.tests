import random
import ./atlas
import ./places { named, named_river }
import ./samples { clockwise, counterclockwise, game_after }

test "a game of one turn goes back the way that it came, in every named town" {
  for place in named + named_river {
    fresh = Game(place.town())
    for turn in free_turns(place.start) {
      var game = copy fresh
      expect game.turn(turn) == :turned and way_back(game) == [turn.reversed()]
    }
  }
}

test "turns are taken back in order, and detours are left out" {
  expect way_back(game_after(1, [clockwise(1), clockwise(0)]))
    == [counterclockwise(0), counterclockwise(1)]
  expect way_back(game_after(1, [counterclockwise(1), clockwise(1), clockwise(1)]))
    == [counterclockwise(1)]
  expect way_back(game_after(1, [counterclockwise(1), counterclockwise(1), counterclockwise(1)]))
    == [counterclockwise(1)]
  expect way_back(game_after(1, [clockwise(1), counterclockwise(1)])) == []
  expect way_back(game_after(1, List.filled(4, clockwise(1)))) == []
}

test "after a long wander, the way back is open, and passes through no position twice" {
  set_time_limit(2m)
  town = each(2, 17, 18, atlas.river(6))
  var rng = random.new(town), game = game_after(town, [])
  for _ in 0..2000 {
    turns = free_turns(game.board)
    _ = game.turn(turns[rng.below(turns.size)])
    if game.board.is_sealed() { _ = game.undo() }
  }

  var board = game.board, passed = Set.of([game.board])
  for turn in way_back(game) {
    expect board.is_free(turn.stone)
    board = board.after(turn)
    expect not passed.has(board)
    passed.add(board)
  }

  expect board == game.town.start and passed.size < 80
}
