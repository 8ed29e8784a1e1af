// How a stone moves between its notches. The board always has each stone on a notch, and a swing
// is how far from there one of them is drawn. There's only ever one, so moving stones can't meet.
import ../rules/board { Board }

// A blocked stone can rattle by this many degrees before its tooth meets the neighbor.
pub const slack = 2.0

const stiffness = 260.0
const damping = 24.0

// Angles are in degrees clockwise, and the speed is in degrees a second.
pub data Swing { stone: Int, angle: F64 = 0.0, speed: F64 = 0.0 }

// The angle at which to draw a stone.
pub fn angle_of(stone: Int, swing: Swing?, board: Board) -> F64 {
  claim if swing?.stone != stone { result == 0.0 }
  claim if not board.is_free(stone) { -2.0 <= result <= 2.0 }
  claim if swing is some(moving) and moving.stone == stone and board.is_free(stone) {
    identical(result, moving.angle)
  }

  if swing is not some(moving) or moving.stone != stone { return 0.0 }
  if board.is_free(stone) or -slack <= moving.angle <= slack { return moving.angle }
  if moving.angle < 0.0 { -slack } else { slack }
}

// The swing a little later, as a spring pulls the stone home. It's none once the stone is at rest.
pub fn Swing.later(self, milliseconds: Int) -> Swing? {
  var angle = @angle, speed = @speed
  for _ in 0..milliseconds {
    speed -= (stiffness * angle + damping * speed) / 1000.0
    angle += speed / 1000.0
  }

  if angle.abs() < 0.1 and speed.abs() < 3.0 { none } else { Swing { ..self, angle, speed } }
}
