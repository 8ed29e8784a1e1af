.rope { fill: none; stroke-linejoin: round; pointer-events: none }
.shade { stroke: #2a1a14; stroke-width: 5.4 }
.hemp { stroke: #c2702a; stroke-width: 3.4 }
.twist { stroke: #6b3614; stroke-width: 3.4; stroke-dasharray: 1 3.2 }
