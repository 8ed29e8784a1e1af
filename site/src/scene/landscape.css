.nightfall { fill: #0b1030; opacity: 0; transition: opacity 2.5s }
.night .nightfall { opacity: 0.74 }
.stars { fill: #fff6e0; opacity: 0.45; transition: opacity 2.5s }
.night .stars { opacity: 1 }
.moon { fill: #fff0cf }
.far { fill: #8d5273; transition: fill 2.5s }
.night .far { fill: #2c2647 }
.near { fill: #47294a; transition: fill 2.5s }
.night .near { fill: #191428 }
.far .window { display: none }
.window { fill: #241428; transition: fill 0.4s }
.night .window { fill: #ffc866; transition: fill 1s 1.4s }
.soil { fill: #86604a }
.pebbles { fill: #c99a72; opacity: 0.11 }
