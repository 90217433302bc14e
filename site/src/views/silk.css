/* Silk is as fine on a phone as on a large screen. */
path { fill: none; stroke-linecap: round; vector-effect: non-scaling-stroke; }

.span { stroke: #d5e2ffcc; stroke-width: 1.3; }
.span.slack { stroke: #9fb0d680; stroke-width: 1; }
.knots { stroke: #eef4ff; stroke-width: 5; vector-effect: none; }
.bead { fill: white; stroke: #7fdcff; stroke-width: 5; vector-effect: non-scaling-stroke; }
.flutter { stroke: #9fb0d6; }
.blur { fill: currentColor; stroke: currentColor; stroke-width: 9; stroke-linejoin: round; }
.core { stroke: currentColor; stroke-width: 1.8; }
.scrap { stroke: #d5e2ff; }
.drop { fill: #b9d9ff; }
