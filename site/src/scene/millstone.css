.socket { fill: #1b1216 }
.thickness { fill: #6e5437 }
.face { stroke: #4b3521; stroke-width: 0.8; stroke-linejoin: round }
.furrow { fill: none; stroke: #8d6d42; stroke-opacity: 0.42; stroke-width: 1.5; stroke-linecap: round }
.lip { fill: none; stroke: #1f7a80; stroke-width: 3.5; stroke-linecap: round }
.hub { fill: #4d3726; stroke: #b99763; stroke-width: 2 }
.letter { fill: #f6e6c3; font: 700 24px var(--font-heading); text-anchor: middle }
