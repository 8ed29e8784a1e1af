// The evening sky and the rock. Both are drawn about the point where the town meets the ground.
import random

// This is far enough to fill the widest window.
const reach = 2400.0

data Chimney { x: F64, height: F64 }

const stars = specks(170, width: 2000.0, height: -420.0, size: 1.0, stretch: 1.0)
const pebbles = specks(46, width: 320.0, height: 280.0, size: 1.6, stretch: 1.75)
const far_chimneys = chimney_row(seed: 3, gap: 58.0, tallest: 52.0)
const near_chimneys = chimney_row(seed: 8, gap: 132.0, tallest: 82.0)

// Ovals scattered over an area, as one path.
fn specks(
  count: Int,
  width: F64 = 0.0,
  height: F64 = 0.0,
  size: F64 = 1.0,
  stretch: F64 = 1.0,
) -> Text {
  var rng = random.new(count)
  var path = ""
  for _ in 0..count {
    (x, y) = (rng.float() * width, 5.0 + rng.float() * height)
    tall = size * (0.4 + rng.float() * rng.float() * 1.3)
    radii = "{(tall * stretch).to_fixed(1)} {tall.to_fixed(1)}"
    path.add("M {x.to_fixed(0)} {y.to_fixed(0)} a {radii} 0 1 0 0.1 0 Z ")
  }

  path
}

fn chimney_row(seed: Int, gap: F64, tallest: F64) -> List<Chimney> {
  var rng = random.new(seed)
  var row = List<Chimney>()
  var x = -1300.0
  while x < 1300.0 {
    row.push(Chimney { x, height: tallest * (0.55 + 0.45 * rng.float()) })
    x += gap * (0.45 + 1.1 * rng.float())
  }

  row
}

pub view Sky(is_night: Bool) {
  <g class="sky" class.night={is_night}>
    <linearGradient id="dusk" gradientUnits="userSpaceOnUse" x1="0" y1="-210" x2="0" y2="0">
      <stop offset="0" stop-color="#1a1d47"/>
      <stop offset="0.45" stop-color="#4b3a78"/>
      <stop offset="0.78" stop-color="#b8617f"/>
      <stop offset="1" stop-color="#f5a572"/>
    </linearGradient>
    <rect x={-reach} y={-reach} width={2.0 * reach} height={reach + 10.0} fill="url(#dusk)"/>
    <rect class="nightfall" x={-reach} y={-reach} width={2.0 * reach} height={reach + 10.0}/>
    <path class="stars" transform="translate(-1000 -35)" d={stars}/>
    <path class="moon" d="M 62 -94 a 13 13 0 1 0 15 17 a 11.5 11.5 0 0 1 -15 -17 Z"/>
    <g class="far">
      for i, chimney in far_chimneys key i { <FairyChimney chimney={chimney}/> }
    </g>
    <g class="near">
      for i, chimney in near_chimneys key i { <FairyChimney chimney={chimney}/> }
    </g>
  </g>
}

// A cone of soft rock under a cap of hard rock, as stands over the real towns in Cappadocia.
view FairyChimney(chimney: Chimney) {
  <g transform="translate({chimney.x} 6) scale({chimney.height / 100.0})">
    <path d="M -42 0 C -22 -16 -14 -48 -8 -78 L -16 -80 Q -7 -90 1 -102 Q 8 -90 16 -82 L 8 -78 C 13 -50 22 -18 44 0 Z"/>
    <path
      class="window"
      d="M -7 -30 v -7 a 3.5 3.5 0 0 1 7 0 v 7 Z M 1 -54 v -5 a 2.5 2.5 0 0 1 5 0 v 5 Z"
    />
  </g>
}

const strata: [Literal] = [
  "#5d3d33", "#51342e", "#59392f", "#4a2f2b", "#42292a", "#4a2e2a", "#392326", "#2f1d22",
]

pub view Rock() {
  <pattern id="pebbles" width="330" height="292" patternUnits="userSpaceOnUse">
    <path class="pebbles" transform="translate(5 0)" d={pebbles}/>
  </pattern>
  <rect class="soil" x={-reach} width={2.0 * reach} height="60"/>
  for depth, color in strata key depth { <path d={stratum(depth)} style.fill={color}/> }
  <rect x={-reach} y="12" width={2.0 * reach} height={reach} fill="url(#pebbles)"/>
}

// A bed of rock with a wavy top. It reaches all the way down, behind the beds below it.
fn stratum(depth: Int) -> Text {
  top = 12.0 + F64(depth) * 72.0
  wave = 170.0 + F64(depth * 53 % 90)
  var path = "M {-reach} {top} q {wave / 2.0} {min(8 + depth * 6, 24)} {wave} 0"
  for _ in 0..28 { path.add(" t {wave} 0") }
  path + " V {reach} H {-reach} Z"
}
