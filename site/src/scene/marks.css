.mark { pointer-events: none }
.tint { stroke-width: 3; stroke-linejoin: round }
.blocker .tint { fill: #ff3b2f40; stroke: #ff4a3d }
.jut { fill: #d5281c }
.cross { stroke: #fff; stroke-width: 2.6; stroke-linecap: round }
.hint .tint { fill: #7dffb038; stroke: #5df2a0 }
.halo { fill: none; stroke: #d8f2cf; stroke-linecap: round; stroke-linejoin: round }
.shaft { fill: none; stroke: #0b6b3e; stroke-width: 5; stroke-linecap: round }
.head { fill: #0b6b3e; stroke: #0b6b3e; stroke-linejoin: round }

@media (prefers-reduced-motion: no-preference) {
  .mark { animation: appear 0.2s }
  .circling { animation: circle 3s linear infinite }
}

@keyframes appear { from { opacity: 0 } }
@keyframes circle { to { rotate: 1turn } }
