// One stone door. Its carving is the same from all four sides, so only the scoops show its turn.
import ../rules/board { Stone }
import ../rules/sides { Side }
import ../words
import ./shapes

pub view StonePaints() {
  <radialGradient id="tuff" gradientUnits="userSpaceOnUse" cx="0" cy="0" r={shapes.radius}>
    <stop offset="0.3" stop-color="#f3e2bd"/>
    <stop offset="0.82" stop-color="#dfc493"/>
    <stop offset="1" stop-color="#bd9c6a"/>
  </radialGradient>
}

// The round recess that a stone turns in. These all go behind the tunnels' mouths.
pub view Socket(stone: Stone) {
  center = shapes.center(stone.cell)

  <circle class="socket" cx={center.x} cy={center.y} r={shapes.radius + 4.0}/>
}

pub view Millstone(index: Int, stone: Stone, angle: F64) {
  <g class="millstone" transform="translate({shapes.center(stone.cell).svg()})">
    <path
      class="thickness"
      d={shapes.outline(stone.scoops)}
      transform="translate(0 3) rotate({angle})"
    />
    <g class="wheel" transform="rotate({angle})">
      <path class="face" d={shapes.outline(stone.scoops)} fill="url(#tuff)"/>
      for side in Side.all {
        <g transform="rotate({shapes.bearing(side)})">
          <path class="furrow" d="M 15 -15 L 32 -32"/>
          if stone.scoops.has(side) {
            <path class="lip" d="M -31 -35.5 A 54.5 54.5 0 0 0 31 -35.5"/>
          } else {
            <path class="furrow" d="M -8 -23 L -17 -41 M 0 -24 V -44 M 8 -23 L 17 -41"/>
          }
        </g>
      }
    </g>
    <circle class="hub" r={shapes.hub_radius}/>
    <text class="letter" dy="0.35em">{words.letter(index)}</text>
  </g>
}
