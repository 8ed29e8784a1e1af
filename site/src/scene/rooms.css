.vault, .passage { fill: #1d1c30; stroke: #6b4b3d; stroke-width: 3; stroke-linejoin: round }
.lit-passage { fill: #a84f25 }
.glow { opacity: 0; transition: opacity 0.4s }
.lit .glow { opacity: 1; transition: opacity 0.9s var(--delay, 700ms) }
.furniture { color: #3d3f5c; fill: currentcolor; transition: color 0.4s }
.lit .furniture { color: #46201a; transition: color 0.9s var(--delay) }
.line { fill: none; stroke: currentcolor; stroke-width: 1.8; stroke-linecap: round }
.flame { fill: #fff; stroke: #ff9d2e; stroke-width: 1; transform-origin: 0 32px }

@media (prefers-reduced-motion: no-preference) {
  .lit .flame { animation: flicker 0.5s var(--delay) ease-in-out infinite alternate }
}

@keyframes flicker { to { transform: scale(0.85, 1.2) skewX(6deg) } }
