// The rooms under the doors, whose lamps come on once the wind is shut out.

type Room = stable | cellar | kitchen | parlor | bedroom | weavery | library

const room_spacing = 116.0
const vault = "M -50 84 C -54 44 -44 6 0 4 C 44 6 54 44 50 84 Z"

// They're drawn about the top of the middle room.
pub view Rooms(is_lit: Bool) {
  <g
    class="rooms"
    class.lit={is_lit}
    role="img"
    aria-label={if is_lit { "The lamps are lit" } else { "The lamps are out" }}
  >
    <radialGradient id="lamplight" cx="0.5" cy="0.36" r="0.72">
      <stop offset="0" stop-color="#fff1b8"/>
      <stop offset="0.4" stop-color="#ffc15a"/>
      <stop offset="1" stop-color="#c8612a"/>
    </radialGradient>
    <radialGradient id="warmth">
      <stop offset="0" stop-color="#ff9d3c" stop-opacity="0.42"/>
      <stop offset="1" stop-color="#ff9d3c" stop-opacity="0"/>
    </radialGradient>
    <ellipse class="glow" cy="45" rx="620" ry="250" fill="url(#warmth)"/>
    <path class="passage" d="M -348 84 V 56 H 348 V 84 Z"/>
    <path class="glow lit-passage" d="M -348 83 V 57 H 348 V 83 Z"/>
    for room in Room.all { <Chamber room={room}/> }
  </g>
}

view Chamber(room: Room) {
  offset = Int(room) - Int(Room.parlor)

  // The lamps are lit one after another, from the middle outward.
  <g
    transform="translate({F64(offset) * room_spacing} 0)"
    style.--delay="{300 + offset.abs() * 260}ms"
  >
    <path class="vault" d={vault}/>
    <path class="glow" d={vault} fill="url(#lamplight)"/>
    <g class="furniture">
      <path class="line" d="M 0 5 V 17 M 0 17 L -7 32 M 0 17 L 7 32"/>
      <path d="M -8 32 H 8 A 8 6 0 0 1 -8 32 Z"/>
      <Furniture room={room}/>
    </g>
    <g class="glow"><path class="flame" d="M 0 22 C 4 27 4 32 0 32 C -4 32 -4 27 0 22 Z"/></g>
  </g>
}

view Furniture(room: Room) {
  match room {
    :stable => {
      <Goat/>
      <path d="M 20 68 H 44 L 40 77 H 24 Z"/>
      <path
        class="line"
        d="M 25 84 L 36 70 M 39 84 L 28 70 M 26 68 l -3 -6 M 32 68 v -7 M 38 68 l 3 -6"
      />
    }
    :cellar => {
      <Jar x={-30.0} size={1.15}/>
      <Jar x={-7.0} size={0.8}/>
      <Jar x={30.0} size={1.3}/>
      <Jar x={10.0} size={0.5}/>
    }
    :kitchen => {
      <path
        fill-rule="evenodd"
        d="M -45 84 C -45 44 -9 44 -9 84 Z M -34 80 C -34 62 -20 62 -20 80 Z"
      />
      <path class="line" d="M -22 70 L 16 64"/>
      <Person x={16.0} size={1.0}/>
      <Jar x={38.0} size={0.6}/>
    }
    :parlor => {
      <path d="M -17 70 H 17 V 73 H 3 V 82 H 9 V 84 H -9 V 82 H -3 V 73 H -17 Z"/>
      <path d="M -12 65 H -2 A 5 5 0 0 1 -12 65 Z M 4 70 C 1 63 6 63 6 59 H 10 C 10 63 15 63 12 70 Z"/>
      <Person x={-29.0} size={1.0}/>
      <Person x={25.0} size={0.66}/>
      <Person x={39.0} size={0.92}/>
    }
    :bedroom => {
      <path d="M -42 84 V 60 H -38 V 74 H 12 V 66 H 16 V 84 H 12 V 79 H -38 V 84 Z"/>
      <circle cx="-31" cy="68" r="5"/>
      <path d="M -26 74 C -24 62 -12 66 -6 66 S 8 66 10 74 Z"/>
      <Cat/>
    }
    :weavery => {
      <path
        class="line"
        d="M -40 84 V 44 M -8 84 V 44 M -43 48 H -5 M -34 48 V 66 M -29 48 V 66 M -24 48 V 66 M -19 48 V 66 M -14 48 V 66 M -8 62 L 14 66"
      />
      <path
        fill-rule="evenodd"
        d="M -37 64 H -11 V 81 H -37 Z M -24 67 L -30 72.5 L -24 78 L -18 72.5 Z"
      />
      <Person x={16.0} size={0.95}/>
      <circle cx="37" cy="79.5" r="4.5"/>
    }
    :library => {
      <path class="line" d="M 14 56 H 43 M 14 72 H 46 M -14 84 V 68 M -22 70 L -6 63"/>
      <path d="M 17 56 V 45 H 21 V 56 M 23 56 V 47 H 27 V 56 M 32 56 L 28 46 L 32 45 L 36 56 M 24 72 V 62 H 28 V 72 M 30 72 V 60 H 35 V 72 M 37 72 V 63 H 41 V 72"/>
      <Person x={-33.0} size={1.0}/>
    }
  }
}

view Person(x: F64, size: F64) {
  <g transform="translate({x} 84) scale({size})">
    <circle cy="-31" r="5"/>
    <path d="M -9 0 C -8 -14 -7 -25 0 -25 C 7 -25 8 -14 9 0 Z"/>
  </g>
}

view Jar(x: F64, size: F64) {
  <path
    transform="translate({x} 84) scale({size})"
    d="M -4 0 C -14 -14 -11 -22 -4 -25 L -6 -30 H 6 L 4 -25 C 11 -22 14 -14 4 0 Z"
  />
}

view Goat() {
  <rect x="-34" y="61" width="32" height="14" rx="7"/>
  <path d="M -9 65 L -1 52 L 11 59 L 9 63 L 3 62 L -3 71 Z"/>
  <path
    class="line"
    d="M -30 72 V 84 M -25 72 V 84 M -11 72 V 84 M -6 72 V 84 M -32 64 l -4 -5 M 0 54 q -2 -8 -9 -6"
  />
}

view Cat() {
  <path d="M 26 84 C 25 76 28 73 28 70 V 63 L 31 66 H 34 L 37 63 V 70 C 40 75 41 79 40 84 Z"/>
  <path class="line" d="M 39 83 q 8 -1 5 -9"/>
}
