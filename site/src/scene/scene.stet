// The town in cross section. It's in three layers, so that the rooms can be placed by the window.
import ../motion
import ../play
import ./handle { Handle }
import ./landscape { Rock, Sky }
import ./layout { Layout }
import ./marks { Marks }
import ./millstone { Millstone, Socket, StonePaints }
import ./rooms { Rooms }
import ./rope { Ropes }
import ./tunnels { Mouths, TunnelPaints, Tunnels }

pub view Scene() {
  live start = play.game.town.start
  live plan = Layout.of(@start)

  board = play.game.board

  <svg class="scene" viewBox={@plan.view_box()} aria-hidden="true">
    <g transform="translate({@plan.middle} {layout.ground_level})">
      <Sky is_night={board.is_sealed()}/>
      <Rock/>
    </g>
  </svg>
  <svg class="scene basement" viewBox={@plan.view_box()} role="none">
    <g transform="translate({@plan.middle} {@plan.rooms_top})">
      <Rooms is_lit={board.is_sealed()}/>
    </g>
  </svg>
  <svg class="scene" viewBox={@plan.view_box()} role="group" aria-label="The stone doors">
    <defs><StonePaints/><TunnelPaints/></defs>
    <Tunnels tunnels={@plan.tunnels} board={board}/>
    for index, stone in board.stones key index { <Socket stone={stone}/> }
    <g><Mouths tunnels={@plan.tunnels} board={board}/></g>
    <g>
      for index, stone in (motion.rolling?.board else board).stones key index {
        angle = motion.rolling?.angle_of(index) else play.angle_of(index)
        <Millstone index={index} stone={stone} angle={angle}/>
      }
    </g>
    <g><Ropes board={@start}/></g>
    <g>
      if play.mark is some(mark) { <Marks mark={mark} board={board}/> }
    </g>
    for index, stone in board.stones key index { <Handle index={index} stone={stone}/> }
  </svg>
}
