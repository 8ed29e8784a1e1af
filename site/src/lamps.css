.lamps { display: inline-flex; gap: 0.1em }
svg { width: 1em; height: 1em; fill: #5e4640 }
.flame { fill: none }
.lit { fill: #d98435; filter: drop-shadow(0 0 0.2em #ffb13d99) }
.lit .flame { fill: #ffe39a }
