import ./sketch

// The second stone has to turn clockwise before the first can cover its tunnel.
fn new_game() -> Game {
  start = sketch.board("\no─ ╷")
  Game(Town.of(start) else panic("it can be sealed"))
}

test "a refused turn names its blockers and isn't counted" {
  var game = new_game()
  expect game.turn(Turn { stone: 0, way: :clockwise }) == :blocked([1])
  expect game == new_game()
}

test "a sealed town takes no more turns, until one is undone" {
  var game = new_game()
  expect game.turn(Turn { stone: 1, way: :clockwise }) == :turned
  expect game.turn(Turn { stone: 0, way: :clockwise }) == :turned
  expect game.turn(Turn { stone: 0, way: :clockwise }) == :already_sealed
  expect game.hint() is none
  expect game.undo() == Turn { stone: 0, way: :counterclockwise }
  expect game.undo() == Turn { stone: 1, way: :counterclockwise }
  expect game.undo() is none and game == new_game()
}

test "a hint starts from where the player is now" {
  var game = new_game()
  expect game.hint() == Hint { turn: Turn { stone: 1, way: :clockwise }, turns_left: 2 }
  _ = game.turn(Turn { stone: 1, way: :counterclockwise })
  expect game.hint()?.turns_left == 3
}

test "a pair's turn counts once, and one Undo takes back both stones" {
  start = sketch.board("\no╴\n..⤡\n...╶o")
  var game = Game(Town.of(start) else panic("it can be sealed"))
  expect game.hint()?.turns_left == 1
  expect game.turn(Turn { stone: 1, way: :clockwise }) == :turned
  expect game.board.is_sealed() and game.turns.size == 1
  expect game.undo() is not none and game.board == start
}

test "a board whose pair has no open tunnel to cover makes no town" {
  expect Town.of(sketch.board("\n.╴...╶o\n..↘\n...╶")) is none
  expect Town.of(sketch.board("\no╴...╶o\n..↘\n...╶")) is not none
}
