// Reads a board from a sketch, in which each stone's strokes point to its scoops, and each `o`
// is a tunnel under the rim of the stone beside it. Stones go in the odd columns of the odd lines.
//
//     .o...
//     .┌ ─o
//     .....
//
// Here the first stone has scoops to the east and south, and covers the tunnel to its north. The
// second has scoops to the east and west, so the tunnel to its east is open.
import ./board { Board, Cell, Stone }
import ./sides { Side, Sides }

table strokes_toward(side: Side) -> Str {
  :north => "╵│└┘├┤┴"
  :east  => "╶─└┌├┬┴"
  :south => "╷│┌┐├┤┬"
  :west  => "╴─┐┘┤┬┴"
}

// Returns none if the stones don't fit together.
pub fn read(sketch: Str) -> Board? {
  lines = sketch.lines().map(line => line.chars.list())
  var stones = List<Stone>()
  for y, line in lines {
    for x, mark in line {
      scoops = Side.all.filter(side => strokes_toward(side).contains("{mark}"))
      if scoops.is_empty() { continue }
      tunnels = Side.all.filter(side => lines.get(y + side.down)?.get(x + side.across) == 'o')
      cell = Cell { column: try i8.of(x / 2), row: try i8.of(y / 2) }
      stones.push(Stone { cell, scoops: Sides.of(scoops), tunnels: Sides.of(tunnels) })
    }
  }

  Board.of(stones)
}
