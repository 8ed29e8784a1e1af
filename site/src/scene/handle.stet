// The part of a stone that the player works. It lies over the drawing of the stone.
import ../play
import ../rules/board { Stone, Turn }
import ../rules/sides { Way }
import ../words
import ./shapes

pub view Handle(index: Int, stone: Stone) {
  fn turn(way: Way) { play.turn(Turn { stone: index, way }) }

  <g
    class="handle"
    transform="translate({shapes.center(stone.cell).svg()})"
    role="button"
    tabindex="0"
    aria-label="Stone {words.letter(index)}"
    on.click={turn(if event.x < event.width / 2.0 { :counterclockwise } else { :clockwise })}
    on.keydown.left.prevent={turn(:counterclockwise)}
    on.keydown.right.prevent={turn(:clockwise)}
    on.keydown.enter.prevent={turn(:clockwise)}
    on.keydown.space.prevent={turn(:clockwise)}
  >
    // The pointer is measured from this circle's box, so that the box's middle is the axle.
    <circle class="bounds" r={shapes.radius + 4.0}/>
    <path class="reach" d={shapes.outline(stone.scoops)}/>
  </g>
}
