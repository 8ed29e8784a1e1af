import random
import ../rules/atlas
import ../rules/samples { clockwise, game_after }
import ../rules/solver
import ./drag

fn swings(game: Game, moving: Swing?) -> List<(Int, F64)> {
  roll = Roll.back(game, moving) else return []
  roll.legs.map(leg => (leg.swing.stone, leg.swing.angle))
}

test "each stone or pair goes as far as it has to in one swing" {
  expect swings(game_after(1, [clockwise(1), clockwise(0)]), none) == [(0, 90.0), (1, 90.0)]
  expect swings(game_after(1, [clockwise(1), clockwise(1)]), none) == [(1, 180.0)]
  expect swings(game_after(1, List.filled(4, clockwise(1))), none) == []
}

test "a stone that's off its notch sets off from where it's drawn, unless it only rattles" {
  game = game_after(1, [clockwise(1)])
  expect swings(game, Swing { stone: 1, angle: -60.0 }) == [(1, 30.0)]
  expect swings(game, Swing { stone: 0, angle: 40.0 }) == [(0, 40.0), (1, 90.0)]
  expect swings(game, Swing { stone: 0, angle: 1.0 }) == [(1, 90.0)]
  blocking = game_after(1, [clockwise(1), clockwise(1)])
  expect swings(blocking, Swing { stone: 0, angle: 40.0 }) == [(1, 180.0)]
}

// A crossed rope joins B and F.
test "a pair that's dragged by one end goes back in one swing with a turn of the other" {
  game = game_after(atlas.river(11), [clockwise(1)])
  expect swings(game, Swing { stone: 5, angle: 30.0 }) == [(1, 60.0)]
}

// The bearings of a stone's scoops.
fn bearings(pose: Pose, stone: Int) -> List<F64> {
  pose.board.stones[stone].scoops.list().map(side => shapes.bearing(side) + pose.angle_of(stone))
}

fn is_near(a: Pose, b: Pose, degrees: F64) -> Bool {
  for stone in 0..a.board.stones.size {
    targets = bearings(b, stone)
    for bearing in bearings(a, stone) {
      if not targets.any(it => drag.unwound(it - bearing).abs() <= degrees) { return false }
    }
  }

  true
}

fn at_rest(board: Board) -> Pose { Pose { board, swing: Swing { stone: 0 } } }

test "after any game, the stones go from where they stand to their start without a leap" {
  set_time_limit(2m)
  (town, length) = (each(4, 18, atlas.river(5), atlas.river(6)), each(5, 41, 400))
  var rng = random.new(town + length), game = game_after(town, [])
  while game.turns.size < length or game.board == game.town.start {
    turns = solver.free_turns(game.board)
    _ = game.turn(turns[rng.below(turns.size)])
    if game.board.is_sealed() { _ = game.undo() }
  }

  roll = Roll.back(game, none) else panic("nothing rolls")
  var last = at_rest(game.board)
  for elapsed in 0..=1500 {
    pose = roll.at(elapsed) else at_rest(game.town.start)
    expect is_near(last, pose, if elapsed == 0 { 0.0 } else { 15.0 })
    expect roll.at(elapsed) is none or pose.board.is_free(pose.swing.stone)
    last = pose
  }

  expect roll.at(250) is not none and roll.at(1200) is none
}
