.tunnels { fill: none; stroke-linejoin: round }
.layer-rubble { stroke: #86604a; stroke-width: 37; stroke-linecap: round; stroke-dasharray: 0 19 0 27 }
.layer-wall { stroke: #86604a; stroke-width: 32 }
.layer-hollow { stroke: #1b1216; stroke-width: 26 }
.layer-steps { stroke: #2a1d20; stroke-width: 26; stroke-dasharray: 2.5 7.5 }
.layer-chill { stroke: #2a5888; stroke-width: 26 }

/* Each pattern of dashes is 120 long, so that the animation loops without a jump. */
.layer-gust, .layer-breeze, .layer-snow { stroke: #bfe8ff; stroke-linecap: round }
.layer-gust { stroke-width: 1.3; stroke-dasharray: 30 34 14 42; translate: -6px -6px; --lap: 1.5s }
.layer-breeze { stroke-width: 1.3; stroke-dasharray: 18 47 24 31; translate: 6px 6px; --lap: 1.9s }
.layer-snow { stroke-width: 3; stroke-dasharray: 0 33 0 52 0 35; --lap: 2.4s }

:is(.layer-chill, .layer-gust, .layer-breeze, .layer-snow) path, .threshold {
  transition: opacity 0.4s;
}

:is(.layer-chill, .layer-gust, .layer-breeze, .layer-snow) path:not(.open),
.mouth:not(.open) .threshold {
  opacity: 0;
}

.mound { fill: #86604a }
.gateway { fill: #1b1216; transition: fill 0.4s }
.gateway.open, .threshold { fill: #2a5888 }
.jamb { fill: #f0a93b; stroke: #2a1a14; transition: fill 0.4s }
.open .jamb { fill: #8fd3ff }

@media (prefers-reduced-motion: no-preference) {
  :is(.layer-gust, .layer-breeze, .layer-snow) .open { animation: blow var(--lap) linear infinite }
}

@keyframes blow { to { stroke-dashoffset: 120 } }
