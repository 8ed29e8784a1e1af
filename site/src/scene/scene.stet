// The town in cross section.
import ../play
import ./handle { Handle }
import ./millstone { Millstone, Socket, StonePaints }

pub view Scene() {
  stones = play.game.board.stones

  <svg class="scene" viewBox="-100 -100 280 200" role="group" aria-label="The stone doors">
    <defs><StonePaints/></defs>
    for index, stone in stones key index { <Socket stone={stone}/> }
    for index, stone in stones key index { <Millstone index={index} stone={stone}/> }
    for index, stone in stones key index { <Handle index={index} stone={stone}/> }
  </svg>
}
