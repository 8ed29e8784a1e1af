.handle { cursor: grab; outline: none; -webkit-tap-highlight-color: transparent }
.bounds { fill: none }
.reach { fill: transparent; stroke-linejoin: round }
.handle:focus-visible .reach { stroke: #fff; stroke-width: 3 }
