// How the stones roll back to their start on Restart. They can't all go at once without passing
// through each other, so a roll is a series of swings, each on the board that it comes to rest on.
import ../rules/board { Board }
import ../rules/game { Game }
import ../rules/solver { played }
import ../rules/way_back { way_back }
import ./shapes { notch_degrees }
import ./swing { Swing }

// These are in milliseconds. The longest leaves time for a slow device to draw the last frame.
const least_time = 250
const time_per_leg = 150
const most_time = 1200

// The stones as they're drawn: on the board's notches, but for the one stone or pair that swings.
pub data Pose { board: Board, swing: Swing }

// Each leg is the pose in which one stone or pair sets off for its notch.
pub type Roll { pub readonly legs: List<Pose> }
  claim not @legs.is_empty()
  // No stone rolls unless it has room, and none gets to another notch but in a leg of its own.
  claim every leg in @legs { leg.board.is_free(leg.swing.stone) }
  claim every i in 1..@legs.size { @legs[i].follows(@legs[i - 1].board) }

// Whether every stone stands as it did on the earlier board, apart from those that swing.
spec fn Pose.follows(self, earlier: Board) -> Bool {
  @board.stones.size == earlier.stones.size and every i, stone in earlier.stones {
    @board.turns_with(@swing.stone, i) or @board.stones[i] == stone
  }
}

// The roll from the game's position, in which a stone may be drawn off its notch.
pub fn Roll.back(game: Game, moving: Swing?) -> Roll? {
  claim (result is none) == (game.board == game.town.start)
  claim if result is some(roll) {
    roll.legs[0].follows(game.board) and roll.legs.last()?.board == game.town.start
  }

  route = way_back(game)
  if route.is_empty() { return none }
  var legs = List<Pose>(), board = game.board

  // A stone that only rattles is as good as on its notch.
  if moving is some(it) and swing.angle_of(it.stone, it, board).abs() > swing.slack {
    legs.push(Pose { board, swing: it })
  }

  for at, turn in route {
    invariant board == played(game.board, route[..at])
    invariant if legs.last() is some(last) { last.board == board } else { at == 0 }
    invariant every leg in legs { leg.board.is_free(leg.swing.stone) }
    invariant every i, leg in legs {
      leg.follows(if i == 0 { game.board } else { legs[i - 1].board })
    }

    var angle = -turn.way.sign * notch_degrees

    // A stone that has further to go doesn't stop on the way.
    partner = board.rope_of(turn.stone)?.partner else turn.stone
    if legs.last() is some(last) and [turn.stone, partner].has(last.swing.stone) {
      angle += last.angle_of(turn.stone)
      _ = legs.pop()
    }

    board = board.after(turn)
    legs.push(Pose { board, swing: Swing { stone: turn.stone, angle } })
  }

  Roll { legs }
}

pub fn Roll.milliseconds(self) -> Int {
  claim 250 <= result <= 1200

  min(least_time + time_per_leg * @legs.size, most_time)
}

// The pose this many milliseconds into the roll. It's none once the stones are at rest.
pub fn Roll.at(self, elapsed: Int) -> Pose? {
  require elapsed >= 0
  claim (result is none) == (elapsed >= @milliseconds())
  claim if result is some(pose) {
    any leg in @legs {
      leg.board == pose.board and leg.swing.stone == pose.swing.stone
    }
  }

  time = @milliseconds()
  if elapsed >= time { return none }
  leg = @legs[elapsed * @legs.size / time]
  done = F64(elapsed * @legs.size % time) / F64(time)
  eased = done * done * (3.0 - 2.0 * done)
  Pose { ..leg, swing: Swing { stone: leg.swing.stone, angle: leg.swing.angle * (1.0 - eased) } }
}

pub fn Pose.angle_of(self, stone: Int) -> F64 { swing.angle_of(stone, @swing, @board) }
