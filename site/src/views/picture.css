svg { display: block; width: 100%; height: auto; border-radius: 0.5rem; background: #131f42; }
.limbs { fill: #414a70; }
.strands { fill: none; stroke: #d5e2ff; stroke-width: 0.8; vector-effect: non-scaling-stroke; }
