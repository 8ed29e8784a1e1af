// How a stone moves between its notches. The board always has each stone on a notch, and a swing
// is how far from there one of them is drawn, along with its partner if it's roped. There's only
// ever one swing, and partners never touch, so moving stones can't meet.
import ../rules/board { Board }

// A blocked stone can rattle by this many degrees before its tooth meets the neighbor.
pub const slack = 2.0

const stiffness = 260.0
const damping = 24.0

// Angles are in degrees clockwise, and the speed is in degrees a second.
pub data Swing { stone: Int, angle: F64 = 0.0, speed: F64 = 0.0 }

// The angle at which to draw a stone.
pub fn angle_of(stone: Int, swing: Swing?, board: Board) -> F64 {
  claim if swing is not some(moving) or not board.turns_with(moving.stone, stone) { result == 0.0 }
  claim if not board.is_free(stone) { -2.0 <= result <= 2.0 }
  claim if swing is some(moving) and moving.stone == stone and board.is_free(stone) {
    identical(result, moving.angle)
  }

  moving = swing else return 0.0
  if moving.stone == stone { return allowed_angle(moving, board) }
  rope = board.rope_of(moving.stone) else return 0.0
  if rope.partner != stone { return 0.0 }
  if rope.kind == :straight { allowed_angle(moving, board) } else { -allowed_angle(moving, board) }
}

fn allowed_angle(swing: Swing, board: Board) -> F64 {
  if board.is_free(swing.stone) or -slack <= swing.angle <= slack { return swing.angle }
  if swing.angle < 0.0 { -slack } else { slack }
}

// A stone's partner is always drawn turned just as far, the same way or the opposite way.
pub proof fn partner_keeps_pace(swing: Swing, board: Board) {
  spec angle = angle_of(swing.stone, swing, board)
  claim if board.rope_of(swing.stone) is some(rope) {
    identical(
      angle_of(rope.partner, swing, board),
      if rope.kind == :straight { angle } else { -angle },
    )
  }
}

// The swing a little later, as a spring pulls the stone home. It's none once the stone is at rest.
pub fn Swing.later(self, milliseconds: Int) -> Swing? {
  var angle = @angle, speed = @speed
  for _ in 0..milliseconds {
    speed -= (stiffness * angle + damping * speed) / 1000.0
    angle += speed / 1000.0
  }

  if angle.abs() < 0.1 and speed.abs() < 3.0 { none } else { Swing { ..self, angle, speed } }
}
