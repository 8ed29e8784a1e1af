// Turns the travel of a pointer round a stone's axle into whole notches.
import ../rules/sides { Way }
import ./shapes { Point, notch_degrees }

// A short flick is enough for the first notch.
const least_turn = 25.0

// Close to the axle, the smallest slip would spin the stone right round.
const dead_center = 10.0

// The degrees clockwise from one point to another, both measured from the axle.
pub fn sweep(from: Point, to: Point) -> F64 {
  if min(from.x.hypot(from.y), to.x.hypot(to.y)) < dead_center { return 0.0 }
  shapes.degrees((from.x * to.y - from.y * to.x).atan2(from.x * to.x + from.y * to.y))
}

// The same angle, by the way round that takes fewer notches. Half a circle takes two either way,
// and keeps the way that it was dragged, since the notch that it passed may seal the town.
pub fn unwound(angle: F64) -> F64 {
  circles = ((angle.abs() - 2.5 * notch_degrees) / 360.0).ceil()
  if angle > 0.0 { angle - 360.0 * circles } else { angle + 360.0 * circles }
}

// The turns that a drag comes to. Going the long way round costs no more than the short way.
pub fn notches(dragged: F64) -> List<Way> {
  angle = unwound(dragged)
  if angle.abs() < least_turn { return [] }
  way = if angle > 0.0 { Way.clockwise } else { Way.counterclockwise }
  List.filled((angle.abs() / notch_degrees).round().to_int_clamped(1, 2), way)
}

expect notches(20.0) == [] and notches(-20.0) == [] and notches(365.0) == []
expect notches(30.0) == [:clockwise] and notches(130.0) == [:clockwise]
expect notches(-140.0) == [:counterclockwise, :counterclockwise]
expect notches(270.0) == [:counterclockwise]
expect sweep(Point { x: 0.0, y: -30.0 }, Point { x: 40.0, y: 0.0 }) == 90.0
expect sweep(Point { x: 0.0, y: -30.0 }, Point { x: -1.0, y: 0.0 }) == 0.0
