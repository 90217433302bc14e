.legs { fill: none; stroke: #d9ab62; stroke-width: 1.8; stroke-linecap: round; stroke-linejoin: round; }
.body { fill: #f0cd86; stroke: #101a3a; stroke-width: 0.8; }
.markings { stroke: #4a2f24; stroke-width: 2.4; stroke-linecap: round; }

.firefly {
  position: absolute;
  width: 3px;
  height: 3px;
  border-radius: 50%;
  background: #f3f7b0;
  box-shadow: 0 0 9px 3px #d7ec6e80;
  animation: wander 13s ease-in-out infinite alternate, blink 4.7s ease-in-out infinite;
}

@keyframes wander {
  50% { translate: 45px -30px; }
  to { translate: -15px -70px; }
}

@keyframes blink {
  from, 60%, to { opacity: 0; }
  30% { opacity: 1; }
}

@media (prefers-reduced-motion: reduce) {
  .firefly { display: none; }
}
