.handle { cursor: grab; outline: none; -webkit-tap-highlight-color: transparent }
.handle:active { cursor: grabbing }
.bounds { fill: none }
.reach { fill: transparent }
.handle:focus-visible .bounds { stroke: #fff; stroke-width: 2.5; pointer-events: none }

.pointer {
  fill: none;
  stroke: #4d3726;
  stroke-width: 2.6;
  stroke-linecap: round;
  stroke-linejoin: round;
  opacity: 0;
  transition: opacity 0.15s;
}

.handle:focus-visible:not(.still) .pointer { opacity: 0.6 }

@media (hover: hover) {
  .handle:hover:not(.still) .pointer { opacity: 0.25 }
  .handle:hover:not(.still) .chosen { opacity: 1 }
}

@media (hover: none) {
  .handle:not(.still) .pointer { opacity: 0.35 }
}
