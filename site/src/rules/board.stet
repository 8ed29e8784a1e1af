// The stones, and the rule that says which of them can turn.
//
// Stones stand on a square grid, so close that the circles of two neighbors overlap. A scoop is
// that overlap cut out of a stone, so the two fit as long as one of them has a scoop there.
// Stones that stand corner to corner never touch, so a rope can turn two of those at once.
import json { Json }
import ./sides { Side, Sides, Way }

pub data Cell { column: i8, row: i8 }

pub type RopeKind = straight | crossed

// One end of a rope. The partner is the stone at the other.
pub data Rope { partner: Int, kind: RopeKind }

// The scoops go round with the stone. The tunnels are in the rock, and open under its rim.
pub data Stone { cell: Cell, scoops: Sides, tunnels: Sides, rope: Rope? = none }

// A turn of one notch. A stone is known by its place in the board's list.
pub data Turn { stone: Int, way: Way }
Turn is Json

pub type Board { pub readonly stones: List<Stone> }
  // No two stones ever take up the same space.
  claim every i, a in @stones {
    every j, b in @stones { i == j or not collide(a, b) }
  }
  // Every rope joins two stones that stand corner to corner.
  claim every i in 0..@stones.size { is_well_tied(@stones, i) }

// The side of this cell that the other touches, if they're neighbors.
pub fn Cell.side_toward(self, other: Cell) -> Side? {
  claim every side: Side {
    (result == side) == (other.column == @column + side.across and other.row == @row + side.down)
  }

  match (Int(other.column) - @column, Int(other.row) - @row) {
    (0, -1) => :north
    (1, 0) => :east
    (0, 1) => :south
    (-1, 0) => :west
    else => none
  }
}

pub fn Cell.is_at_corner_of(self, other: Cell) -> Bool {
  (Int(other.column) - @column).abs() == 1 and (Int(other.row) - @row).abs() == 1
}

// Whether this stone's solid rim reaches into the circle of a stone that stands in the cell.
pub fn Stone.juts_into(self, cell: Cell) -> Bool {
  @cell.side_toward(cell) is some(side) and not @scoops.has(side)
}

fn collide(a: Stone, b: Stone) -> Bool {
  // The board's claim rests on this function, so here is what it means in cells and scoops alone.
  spec across = Int(b.cell.column) - a.cell.column
  spec down = Int(b.cell.row) - a.cell.row
  claim result
    == ((across == 0 and down == 0) or any side: Side {
      across == side.across
        and down == side.down
        and not a.scoops.has(side)
        and not b.scoops.has(side.opposite())
    })

  a.cell == b.cell or (a.juts_into(b.cell) and b.juts_into(a.cell))
}

// Whether the stone has no rope, or shares one with a stone at its corner.
fn is_well_tied(stones: [Stone], stone: Int) -> Bool {
  require 0 <= stone < stones.size

  rope = stones[stone].rope else return true
  partner = stones.get(rope.partner) else return false
  partner.rope == Rope { partner: stone, kind: rope.kind }
    and partner.cell.is_at_corner_of(stones[stone].cell)
}

// The way that one end of a rope turns, when the other turns this way.
pub fn RopeKind.carry(self, way: Way) -> Way {
  claim (result == way) == (self == :straight)

  if self == :straight { way } else { way.reversed() }
}

pub fn Stone.turned(self, way: Way) -> Stone {
  claim result.cell == @cell and result.tunnels == @tunnels and result.rope == @rope
  claim every side: Side { result.scoops.has(side.turned(way)) == @scoops.has(side) }

  Stone { ..self, scoops: @scoops.turned(way) }
}

// The tunnels that a scoop lays bare, each once. These are the ones that the wind blows down.
pub fn Stone.open_tunnels(self) -> List<Side> {
  claim every side: Side {
    result.has(side) == (@tunnels.has(side) and @scoops.has(side))
  }

  claim result.size == Side.all.count(side => @tunnels.has(side) and @scoops.has(side))

  @tunnels.list().filter(side => @scoops.has(side))
}

pub fn Turn.reversed(self) -> Turn { Turn { ..self, way: @way.reversed() } }

// Returns none if two of the stones would take up the same space, or a rope is badly tied.
pub fn Board.of(stones: [Stone]) -> Board? {
  claim if result is some(board) { board.stones == stones }
  claim (result is none) == any i, a in stones {
    not is_well_tied(stones, i) or any j, b in stones { i != j and collide(a, b) }
  }

  for i, a in stones {
    if not is_well_tied(stones, i) { return none }
    for j, b in stones {
      if i != j and collide(a, b) { return none }
    }
  }

  Board { stones }
}

pub fn Board.rope_of(self, stone: Int) -> Rope? {
  claim result == if 0 <= stone < @stones.size { @stones[stone].rope } else { none }

  (try @stones.get(stone)).rope
}

// Whether the other is this stone or its partner.
pub spec fn Board.turns_with(self, stone: Int, other: Int) -> Bool {
  other == stone or @rope_of(stone)?.partner == other
}

// The stones that stop this one or its partner from turning, in order and each once.
pub fn Board.blockers(self, stone: Int) -> List<Int> {
  require 0 <= stone < @stones.size
  claim every other: Int {
    result.has(other)
      == (0 <= other < @stones.size and any i, moving in @stones {
        @turns_with(stone, i) and any side: Side {
          @stones[other].cell.side_toward(moving.cell) == side
            and not @stones[other].scoops.has(side)
        }
      })
  }

  claim every i in 1..result.size { result[i - 1] < result[i] }
  claim result.is_empty() == @is_free(stone)

  partner = @rope_of(stone)?.partner else stone
  var found = List<Int>()
  for index, other in @stones {
    invariant every i: Int {
      found.has(i)
        == (0 <= i < index
          and (@stones[i].juts_into(@stones[stone].cell)
            or @stones[i].juts_into(@stones[partner].cell)))
    }

    if other.juts_into(@stones[stone].cell) or other.juts_into(@stones[partner].cell) {
      found.push(index)
    }
  }

  found
}

// Whether there is such a stone, and every neighbor faces it with a scoop. If it's roped, the same
// goes for its partner.
pub fn Board.is_free(self, stone: Int) -> Bool {
  claim result
    == (0 <= stone < @stones.size and every i, moving in @stones {
      not @turns_with(stone, i) or every other in @stones {
        if other.cell.side_toward(moving.cell) is some(side) { other.scoops.has(side) }
      }
    })

  @has_room(stone) and (@rope_of(stone) is not some(rope) or @has_room(rope.partner))
}

fn Board.has_room(self, stone: Int) -> Bool {
  cell = @stones.get(stone)?.cell else return false
  not @stones.any(other => other.juts_into(cell))
}

// The board after a turn is tried. A turn that's refused leaves it as it was.
pub fn Board.after(self, turn: Turn) -> Board {
  claim if not @is_free(turn.stone) { result == self }
  claim result.stones.size == @stones.size
  claim if @is_free(turn.stone) {
    every i, stone in @stones {
      result.stones[i]
        == if i == turn.stone {
          stone.turned(turn.way)
        } else if stone.rope is some(rope) and rope.partner == turn.stone {
          stone.turned(if rope.kind == :straight { turn.way } else { turn.way.reversed() })
        } else {
          stone
        }
    }
  }

  // Nothing gets in a stone's way on its journey either: a whole disc would fit in its place,
  // even if its partner were a whole disc too.
  claim if result != self {
    every i, moving in @stones {
      not @turns_with(turn.stone, i) or every j, other in @stones {
        i == j
          or not collide(disc(moving), if @turns_with(turn.stone, j) { disc(other) } else { other })
      }
    }
  }

  if not @is_free(turn.stone) { return self }
  var stones = copy @stones
  stones[turn.stone] = stones[turn.stone].turned(turn.way)
  if @rope_of(turn.stone) is some(rope) {
    stones[rope.partner] = stones[rope.partner].turned(rope.kind.carry(turn.way))
  }

  Board { stones }
}

// All the space that a stone sweeps as it turns.
spec fn disc(stone: Stone) -> Stone { Stone { ..stone, scoops: Sides.of([]) } }

// Whether solid rock covers every tunnel.
pub fn Board.is_sealed(self) -> Bool {
  claim result == every stone in @stones {
    every side: Side {
      if stone.tunnels.has(side) { not stone.scoops.has(side) }
    }
  }

  // The lamps never burn while the wind gets in, and never stay out once it doesn't.
  claim result == every stone in @stones { stone.open_tunnels().is_empty() }

  not @stones.any(stone => stone.scoops.meets(stone.tunnels))
}

// Each tunnel, as the stone that it opens under and the side that it's on.
pub fn Board.tunnels(self) -> List<(Int, Side)> {
  claim every stone: Int {
    every side: Side {
      result.has((stone, side)) == (0 <= stone < @stones.size and @stones[stone].tunnels.has(side))
    }
  }

  claim result.size == @stones.sum(stone => Side.all.count(side => stone.tunnels.has(side)))

  var found = List<(Int, Side)>()
  for index, stone in @stones {
    for side in stone.tunnels.list() { found.push((index, side)) }
  }

  found
}

pub fn Board.open_tunnel_count(self) -> Int {
  claim result == @stones.sum(
    stone => Side.all.count(side => stone.tunnels.has(side) and stone.scoops.has(side))
  )
  claim (result == 0) == @is_sealed()

  @stones.sum(stone => stone.open_tunnels().size)
}

// A stone can always be turned straight back.
pub proof fn turns_back(board: Board, turn: Turn) {
  claim board.after(turn).after(turn.reversed()) == board
  claim board.after(turn).is_free(turn.stone) == board.is_free(turn.stone)

  if not board.is_free(turn.stone) { return }
  spec turned = board.after(turn)
  prove turned.rope_of(turn.stone) == board.rope_of(turn.stone)
  prove turned.is_free(turn.stone)
  prove every stone in board.stones {
    every way: Way { stone.turned(way).turned(way.reversed()) == stone }
  }
}

// It makes no difference which stone of a pair is turned, and neither is ever free without the
// other.
pub proof fn either_end_turns_both(board: Board, turn: Turn) {
  claim if board.rope_of(turn.stone) is some(rope) {
    board.is_free(rope.partner) == board.is_free(turn.stone)
      and board.after(Turn { stone: rope.partner, way: rope.kind.carry(turn.way) })
        == board.after(turn)
  }
}
