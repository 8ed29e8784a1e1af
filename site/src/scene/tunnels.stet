// The tunnels, and the night wind that blows down the open ones.
import ../rules/board { Board }
import ./layout { Tunnel }
import ./shapes { Point }

// Each layer is drawn for all the tunnels before the next, so that they join without a seam.
type Layer = rubble | wall | hollow | steps | chill | gust | breeze | snow

pub view TunnelPaints() {
  <radialGradient id="draft">
    <stop offset="0.2" stop-color="#eefaff"/>
    <stop offset="1" stop-color="#5fb8f0"/>
  </radialGradient>
}

pub view Tunnels(tunnels: [Tunnel], board: Board) {
  <g class="tunnels">
    for layer in Layer.all {
      <g class="layer-{layer.name}">
        for tunnel in tunnels {
          <path class.open={tunnel.is_open(board)} d={tunnel.path()}/>
        }
      </g>
    }
    for tunnel in tunnels {
      is_windy =
        tunnels.any(other => other.entrance() == tunnel.entrance() and other.is_open(board))
      <Entrance at={tunnel.entrance()} is_windy={is_windy}/>
    }
  </g>
}

// The doorway that a tunnel ends in, which a solid rim hides and a scoop lays bare.
pub view Mouths(tunnels: [Tunnel], board: Board) {
  for tunnel in tunnels {
    stone = board.stones.get(tunnel.stone) else continue
    <g
      class="mouth"
      class.open={tunnel.is_open(board)}
      transform="translate({shapes.center(stone.cell).svg()}) rotate({shapes.bearing(tunnel.side)})"
    >
      <path
        class="threshold"
        d="M -33 -41 A 53 53 0 0 1 -13 -52 V -55 H 13 V -52 A 53 53 0 0 1 33 -41 Q 0 -8 -33 -41 Z"
      />
      <path
        class="doorway"
        d="M -18 -46 A 49.4 49.4 0 0 1 18 -46 C 18 -25 -18 -25 -18 -46 Z"
        fill="url(#draft)"
      />
      <rect class="jamb" x="-22" y="-62" width="9" height="12" rx="2.5"/>
      <rect class="jamb" x="13" y="-62" width="9" height="12" rx="2.5"/>
    </g>
  }
}

// The arch where a tunnel comes out on the surface.
view Entrance(at: Point, is_windy: Bool) {
  <g transform="translate({at.svg()})">
    <path class="mound" d="M -34 6 Q -24 0 -20 -10 A 22 22 0 0 1 20 -10 Q 24 0 34 6 Z"/>
    <path class="gateway" class.open={is_windy} d="M -13 7 V -4 A 13 13 0 0 1 13 -4 V 7 Z"/>
  </g>
}
