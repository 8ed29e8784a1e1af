// The four sides of a stone, and how a turn of one notch carries them round.
import json { Json }

// A step to the south goes down the screen.
pub table Side | across: Int | down: Int | bit: u8 {
  north        | 0           | -1        | 1
  east         | 1           | 0         | 2
  south        | 0           | 1         | 4
  west         | -1          | 0         | 8
}

pub table Way      | sign: F64 {
  clockwise        | 1.0
  counterclockwise | -1.0
}

Way is Json

pub fn Way.reversed(self) -> Way {
  if self == :clockwise { :counterclockwise } else { :clockwise }
}

pub fn Side.opposite(self) -> Side {
  claim result.across == -@across and result.down == -@down

  @turned(:clockwise).turned(:clockwise)
}

pub fn Side.turned(self, way: Way) -> Side {
  // It's a quarter of a circle. On the screen, clockwise takes a step across to a step down.
  claim if way == :clockwise { result.across == -@down and result.down == @across }
  claim if way == :counterclockwise { result.across == @down and result.down == -@across }

  match (self, way) {
    (:west, :clockwise) | (:east, :counterclockwise) => :north
    (:north, :clockwise) | (:south, :counterclockwise) => :east
    (:east, :clockwise) | (:west, :counterclockwise) => :south
    (:south, :clockwise) | (:north, :counterclockwise) => :west
  }
}

// A set of sides. It's kept as four bits because the solver compares a great many of them.
pub type Sides { bits: u8 }
  claim @bits < 16

pub fn Sides.of(sides: [Side]) -> Sides {
  claim every side: Side { result.has(side) == sides.has(side) }

  var bits: u8 = 0
  if sides.has(:north) { bits |= Side.north.bit }
  if sides.has(:east) { bits |= Side.east.bit }
  if sides.has(:south) { bits |= Side.south.bit }
  if sides.has(:west) { bits |= Side.west.bit }
  Sides { bits }
}

pub fn Sides.has(self, side: Side) -> Bool { (@bits & side.bit) != 0 }

pub fn Sides.list(self) -> List<Side> {
  claim every side: Side {
    result.count(it => it == side) == if @has(side) { 1 } else { 0 }
  }

  Side.all.filter(side => @has(side))
}

pub fn Sides.meets(self, other: Sides) -> Bool {
  claim result == any side: Side { @has(side) and other.has(side) }

  (@bits & other.bits) != 0
}

pub fn Sides.turned(self, way: Way) -> Sides {
  claim every side: Side { result.has(side.turned(way)) == @has(side) }

  match way {
    :clockwise => Sides { bits: ((@bits << 1) | (@bits >> 3)) & 15 }
    :counterclockwise => Sides { bits: ((@bits >> 1) | (@bits << 3)) & 15 }
  }
}
