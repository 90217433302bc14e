.sky {
  position: absolute;
  inset: 0;
  width: 100%;
  height: 100%;
  background: linear-gradient(#070b1d, #101a3a 40%, #1d3357 68%, #3f5573 88%);
}

.stars { stroke: #cdd9ff; stroke-width: 1.4; stroke-linecap: round; opacity: 0.35; }
.stars.bright { stroke-width: 2.2; opacity: 0.6; }
.moon { fill: #f7efd2; }
.ridge.far { fill: #263c5a; }
.ridge.middle { fill: #192a45; }
.ridge.near { fill: #0e1a30; }
