// What's drawn over the stones to explain a refusal or to give a hint.
import ../play { Remark }
import ../rules/board { Board, Stone }
import ../rules/sides { Way }
import ./shapes

pub view Marks(remark: Remark, board: Board) {
  match remark {
    :refused(stone, blockers) => {
      for index in blockers {
        <Blocker blocker={board.stones[index]} blocked={board.stones[stone]}/>
      }
    }
    :hinted(hint) => {
      stone = board.stones[hint.turn.stone]
      <g class="mark hint" transform="translate({shapes.center(stone.cell).svg()})">
        <path
          class="tint"
          d={shapes.outline(stone.scoops)}
          transform="rotate({play.angle_of(hint.turn.stone)})"
        />
        <TurnArrow way={hint.turn.way}/>
      </g>
    }
    :brought_back => {}
  }
}

// The cross is on the very part of the blocker that's in the way.
view Blocker(blocker: Stone, blocked: Stone) {
  side = blocker.cell.side_toward(blocked.cell) else return

  <g class="mark blocker" transform="translate({shapes.center(blocker.cell).svg()})">
    <path class="tint" d={shapes.outline(blocker.scoops)}/>
    <g transform="rotate({shapes.bearing(side)})">
      <path class="jut" d="M -30 -40 A 50 50 0 0 1 30 -40 A 50 50 0 0 1 -30 -40 Z"/>
      <path class="cross" d="M -4.5 -44.5 L 4.5 -35.5 M 4.5 -44.5 L -4.5 -35.5"/>
    </g>
  </g>
}

view TurnArrow(way: Way) {
  <g class="arrow" transform="scale({way.sign} 1)">
    <g class="circling">
      <path class="shaft" d="M -19.7 7.2 A 21 21 0 1 1 21 0"/>
      <path class="head" d="M 13 -2 H 29 L 20 11 Z"/>
    </g>
  </g>
}
