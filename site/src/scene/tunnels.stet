// The tunnels, and the night wind that blows down the open ones.
import ../rules/board { Board }
import ./layout { Tunnel }
import ./shapes

// Each layer is drawn for all the tunnels before the next, so that they join without a seam.
type Layer = rubble | wall | hollow | chill | steps | gust | breeze | snow

fn is_open(tunnel: Tunnel, board: Board) -> Bool {
  board.stones.get(tunnel.stone)?.open_tunnels().has(tunnel.side) == true
}

pub view Tunnels(tunnels: [Tunnel], board: Board) {
  <g class="tunnels">
    for layer in Layer.all {
      <g class="layer-{layer.name}">
        for tunnel in tunnels {
          <path class.open={is_open(tunnel, board)} d={tunnel.path()}/>
        }
      </g>
    }
  </g>
}

// The doorway that a tunnel ends in, which a solid rim hides and a scoop lays bare.
pub view Mouths(tunnels: [Tunnel], board: Board) {
  <radialGradient id="draft">
    <stop offset="0.2" stop-color="#eefaff"/>
    <stop offset="1" stop-color="#5fb8f0"/>
  </radialGradient>
  for tunnel in tunnels {
    stone = board.stones.get(tunnel.stone) else continue
    <g
      class="mouth"
      class.open={is_open(tunnel, board)}
      transform="translate({shapes.center(stone.cell).svg()}) rotate({shapes.bearing(tunnel.side)})"
    >
      <path class="threshold" d="M -13 -51 H 13 V -44 H -13 Z"/>
      <path
        class="doorway"
        d="M -18 -46 A 49.4 49.4 0 0 1 18 -46 C 18 -25 -18 -25 -18 -46 Z"
        fill="url(#draft)"
      />
      <rect class="jamb" x="-22" y="-62" width="9" height="12" rx="2.5"/>
      <rect class="jamb" x="13" y="-62" width="9" height="12" rx="2.5"/>
    </g>
  }
}
