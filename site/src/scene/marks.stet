// What's drawn over the stones to explain a refusal or to give a hint.
import ../play { Mark }
import ../rules/board { Board, Cell, Stone, Turn }
import ../rules/sides { Side, Way }
import ./shapes

pub view Marks(mark: Mark, board: Board) {
  match mark {
    :refused(stone, blockers) => {
      blocked = [stone, board.rope_of(stone)?.partner else stone].map(it => board.stones[it].cell)
      for index in blockers {
        <Blocker blocker={board.stones[index]} blocked={blocked}/>
      }
    }
    :hinted(hint) => {
      <Advised turn={hint.turn} board={board}/>
      if board.rope_of(hint.turn.stone) is some(rope) {
        <Advised
          turn={Turn { stone: rope.partner, way: rope.kind.carry(hint.turn.way) }}
          board={board}
        />
      }
    }
  }
}

// A cross is on each part of the blocker that's in the way, so one that blocks both of a pair has
// two.
view Blocker(blocker: Stone, blocked: [Cell]) {
  <g class="mark blocker" transform="translate({shapes.center(blocker.cell).svg()})">
    <path class="tint" d={shapes.outline(blocker.scoops)}/>
    for side in Side.all {
      faces_blocked = blocked.any(cell => blocker.cell.side_toward(cell) == side)
      if blocker.scoops.has(side) or not faces_blocked { continue }
      <g transform="rotate({shapes.bearing(side)})">
        <path class="jut" d="M -30 -40 A 50 50 0 0 1 30 -40 A 50 50 0 0 1 -30 -40 Z"/>
        <path class="cross" d="M -4.5 -44.5 L 4.5 -35.5 M 4.5 -44.5 L -4.5 -35.5"/>
      </g>
    }
  </g>
}

view Advised(turn: Turn, board: Board) {
  stone = board.stones[turn.stone]

  <g class="mark hint" transform="translate({shapes.center(stone.cell).svg()})">
    <path
      class="tint"
      d={shapes.outline(stone.scoops)}
      transform="rotate({play.angle_of(turn.stone)})"
    />
    <TurnArrow way={turn.way}/>
  </g>
}

const shaft = "M -19.7 7.2 A 21 21 0 1 1 21 0"
const head = "M 13 -2 H 29 L 20 11 Z"

// The halo sets it off from a rope.
view TurnArrow(way: Way) {
  <g class="arrow" transform="scale({way.sign} 1)">
    <g class="circling">
      <path class="halo" d={shaft} stroke-width="8"/>
      <path class="halo" d={head} stroke-width="3.5"/>
      <path class="shaft" d={shaft}/>
      <path class="head" d={head}/>
    </g>
  </g>
}
