.cast, .mark { stroke: #f0d69a; stroke-width: 1.5; vector-effect: non-scaling-stroke; }
.cast.adrift { stroke-dasharray: 3 6; opacity: 0.7; }
.mark { fill: #f0d69a40; }
.promise { color: #f0d69a; }
.blade { stroke: #ff9d8f; stroke-width: 2.5; stroke-linecap: round; }
.chosen { fill: none; stroke: #f0d69a; stroke-width: 2.5; stroke-linecap: round; vector-effect: non-scaling-stroke; }
.reading .note { color: #f0d69a; font-size: 24px; }
.reading .bead-note { color: #7fdcff; font-size: 15px; }
