// The stones, and the rule that says which of them can turn.
//
// Stones stand on a square grid, so close that the circles of two neighbors overlap. A scoop is
// that overlap cut out of a stone, so the two fit as long as one of them has a scoop there.
import json { Json }
import ./sides { Side, Sides, Way }

pub data Cell { column: i8, row: i8 }

// The scoops go round with the stone. The tunnels are in the rock, and open under its rim.
pub data Stone { cell: Cell, scoops: Sides, tunnels: Sides }

// A turn of one notch. A stone is known by its place in the board's list.
pub data Turn { stone: Int, way: Way }
Turn is Json

pub type Board { pub readonly stones: List<Stone> }
  // No two stones ever take up the same space.
  claim every i, a in @stones {
    every j, b in @stones { i == j or not collide(a, b) }
  }

// The side of this cell that the other touches, if they're neighbors.
pub fn Cell.side_toward(self, other: Cell) -> Side? {
  claim every side: Side {
    (result == side) == (other.column == @column + side.across and other.row == @row + side.down)
  }

  match (Int(other.column) - @column, Int(other.row) - @row) {
    (0, -1) => :north
    (1, 0) => :east
    (0, 1) => :south
    (-1, 0) => :west
    else => none
  }
}

// Whether this stone's solid rim reaches into the circle of a stone that stands in the cell.
pub fn Stone.juts_into(self, cell: Cell) -> Bool {
  @cell.side_toward(cell) is some(side) and not @scoops.has(side)
}

fn collide(a: Stone, b: Stone) -> Bool {
  // The board's claim rests on this function, so here is what it means in cells and scoops alone.
  spec across = Int(b.cell.column) - a.cell.column
  spec down = Int(b.cell.row) - a.cell.row
  claim result
    == ((across == 0 and down == 0) or any side: Side {
      across == side.across
        and down == side.down
        and not a.scoops.has(side)
        and not b.scoops.has(side.opposite())
    })

  a.cell == b.cell or (a.juts_into(b.cell) and b.juts_into(a.cell))
}

pub fn Stone.turned(self, way: Way) -> Stone {
  claim result.cell == @cell and result.tunnels == @tunnels
  claim every side: Side { result.scoops.has(side.turned(way)) == @scoops.has(side) }

  Stone { ..self, scoops: @scoops.turned(way) }
}

// The tunnels that a scoop lays bare, each once. These are the ones that the wind blows down.
pub fn Stone.open_tunnels(self) -> List<Side> {
  claim every side: Side {
    result.has(side) == (@tunnels.has(side) and @scoops.has(side))
  }

  claim result.size == Side.all.count(side => @tunnels.has(side) and @scoops.has(side))

  @tunnels.list().filter(side => @scoops.has(side))
}

pub fn Turn.reversed(self) -> Turn { Turn { ..self, way: @way.reversed() } }

// Returns none if two of the stones would take up the same space.
pub fn Board.of(stones: [Stone]) -> Board? {
  claim if result is some(board) { board.stones == stones }
  claim (result is none) == any i, a in stones {
    any j, b in stones { i != j and collide(a, b) }
  }

  for i, a in stones {
    for j, b in stones {
      if i != j and collide(a, b) { return none }
    }
  }

  Board { stones }
}

// The stones that stop this one from turning.
pub fn Board.blockers(self, stone: Int) -> List<Int> {
  require 0 <= stone < @stones.size
  claim every other: Int {
    result.has(other)
      == (0 <= other < @stones.size and any side: Side {
        @stones[other].cell.side_toward(@stones[stone].cell) == side
          and not @stones[other].scoops.has(side)
      })
  }

  claim result.is_empty() == @is_free(stone)

  var found = List<Int>()
  for index, other in @stones {
    if other.juts_into(@stones[stone].cell) { found.push(index) }
  }

  found
}

// Whether there is such a stone, and every neighbor faces it with a scoop.
pub fn Board.is_free(self, stone: Int) -> Bool {
  claim result
    == (0 <= stone < @stones.size and every other in @stones {
      if other.cell.side_toward(@stones[stone].cell) is some(side) { other.scoops.has(side) }
    })

  cell = @stones.get(stone)?.cell else return false
  not @stones.any(other => other.juts_into(cell))
}

// The board after a turn is tried. A turn that's refused leaves it as it was.
pub fn Board.after(self, turn: Turn) -> Board {
  claim if not @is_free(turn.stone) { result == self }
  claim result.stones.size == @stones.size
  claim every i, stone in @stones {
    result.stones[i] == if i == turn.stone and @is_free(i) { stone.turned(turn.way) } else { stone }
  }

  // Nothing gets in the stone's way on its journey either: a whole disc would fit in its place.
  claim if result != self {
    every i, other in @stones {
      i == turn.stone or not collide(other, Stone { ..@stones[turn.stone], scoops: Sides.of([]) })
    }
  }

  if not @is_free(turn.stone) { return self }
  var stones = copy @stones
  stones[turn.stone] = stones[turn.stone].turned(turn.way)
  Board { stones }
}

// Whether solid rock covers every tunnel.
pub fn Board.is_sealed(self) -> Bool {
  claim result == every stone in @stones {
    every side: Side {
      if stone.tunnels.has(side) { not stone.scoops.has(side) }
    }
  }

  // The lamps never burn while the wind gets in, and never stay out once it doesn't.
  claim result == every stone in @stones { stone.open_tunnels().is_empty() }

  not @stones.any(stone => stone.scoops.meets(stone.tunnels))
}

// Each tunnel, as the stone that it opens under and the side that it's on.
pub fn Board.tunnels(self) -> List<(Int, Side)> {
  claim every stone: Int {
    every side: Side {
      result.has((stone, side)) == (0 <= stone < @stones.size and @stones[stone].tunnels.has(side))
    }
  }

  claim result.size == @stones.sum(stone => Side.all.count(side => stone.tunnels.has(side)))

  var found = List<(Int, Side)>()
  for index, stone in @stones {
    for side in stone.tunnels.list() { found.push((index, side)) }
  }

  found
}

pub fn Board.open_tunnel_count(self) -> Int {
  claim result == @stones.sum(
    stone => Side.all.count(side => stone.tunnels.has(side) and stone.scoops.has(side))
  )
  claim (result == 0) == @is_sealed()

  @stones.sum(stone => stone.open_tunnels().size)
}

// A stone can always be turned straight back.
pub proof fn turns_back(board: Board, turn: Turn) {
  claim board.after(turn).after(turn.reversed()) == board
}
