// Reads a board from a sketch, in which each stone's strokes point to its scoops, and each `o`
// is a tunnel under the rim of the stone beside it. Stones go in the odd columns of the odd lines.
//
//     .o...
//     .┌ ─o
//     .....
//
// Here the first stone has scoops to the east and south, and covers the tunnel to its north. The
// second has scoops to the east and west, so the tunnel to its east is open.
//
// A rope goes between two corners. It's `↘` or `↙` if it's straight, and `⤡` or `⤢` if it's
// crossed.
import ./board { Board, Cell, Rope, RopeKind, Stone }
import ./sides { Side, Sides }

table strokes_toward(side: Side) -> Str {
  :north => "╵│└┘├┤┴"
  :east  => "╶─└┌├┬┴"
  :south => "╷│┌┐├┤┬"
  :west  => "╴─┐┘┤┬┴"
}

// A rope's kind, and how many columns its lower end is to the right of its upper end.
table rope_for(mark: Char) -> (RopeKind, Int)? {
  '↘'  => (:straight, 1)
  '↙'  => (:straight, -1)
  '⤡'  => (:crossed, 1)
  '⤢'  => (:crossed, -1)
  else => none
}

// Returns none if the stones don't fit together, a rope has a loose end, or a stone has two.
pub fn read(sketch: Str) -> Board? {
  lines = sketch.lines().map(line => line.chars.list())
  var stones = List<Stone>()
  for y, line in lines {
    for x, mark in line {
      scoops = Side.all.filter(side => strokes_toward(side).contains("{mark}"))
      if scoops.is_empty() { continue }
      tunnels = Side.all.filter(side => lines.get(y + side.down)?.get(x + side.across) == 'o')
      cell = Cell { column: try i8.of(x / 2), row: try i8.of(y / 2) }
      stones.push(Stone { cell, scoops: Sides.of(scoops), tunnels: Sides.of(tunnels) })
    }
  }

  for y, line in lines {
    for x, mark in line {
      (kind, slant) = rope_for(mark) else continue
      upper = try unroped_at(stones, x - slant, y - 1)
      lower = try unroped_at(stones, x + slant, y + 1)
      stones[upper].rope = Rope { partner: lower, kind }
      stones[lower].rope = Rope { partner: upper, kind }
    }
  }

  Board.of(stones)
}

// For a sketch that the program itself draws, in which a mistake is a bug.
pub fn board(sketch: Str) -> Board {
  read(sketch) else panic("stones collide, or a rope is badly tied, in this sketch:\n{sketch}")
}

fn unroped_at(stones: [Stone], x: Int, y: Int) -> Int? {
  stones.find_where(it => {
    it.rope is none and 2 * Int(it.cell.column) + 1 == x and 2 * Int(it.cell.row) + 1 == y
  })
}
