.stage { position: absolute; grid-area: 1 / 1 / 2 / 2; inset: 0.5rem 0 0; }

/* Each drawing is a layer of its own, so that a ringing span doesn't repaint the leaves. */
.stage > :global(svg) {
  position: absolute;
  width: 100%;
  height: 100%;
  overflow: visible;
  will-change: transform;
}

/* In a small window, the scene moves left or down until its top right tip is clear of the header.

   The header's buttons reach up to 16.5rem in from the right, on a touch screen. The tip is 170 of
   the scene's units right of its middle, and the scene is 800 high, so that's at most about 21vh.
   The middle is at (100vw - right) / 2, so the tip is clear when
     (100vw - right) / 2 + 21vh <= 100vw - 16.5rem,
   which gives right >= 33rem + 42vh - 100vw. */
@media (min-aspect-ratio: 13/10) {
  .stage { right: max(0px, 33rem + 42vh - 100vw); }
}

@media (max-aspect-ratio: 13/10) and (max-width: 900px) {
  .stage { top: 4rem; }
}

/* A narrow window crops the trunks, to leave more room for the web. */
@media (max-aspect-ratio: 1) {
  .stage { inset: 4rem -16vw 0; }
}

.web { touch-action: none; user-select: none; -webkit-user-select: none; }
.web.aiming { cursor: crosshair; }
.web.can-pull { cursor: grab; }
.web.can-pull:active { cursor: grabbing; }

.web :global(text) {
  fill: currentColor;
  stroke: #101a3a;
  stroke-width: 4;
  stroke-linejoin: round;
  paint-order: stroke;
  text-anchor: middle;
  font-size: 15px;
  font-weight: 600;
}

@media (max-width: 600px), (max-height: 500px) {
  .web :global(text) { font-size: 25px; }
}

/* Shapes come and go under a finger, so only the surface itself takes events. */
.web :global(*) { pointer-events: none; }

/* The keyboard's pointer shows the focus, in place of a box round the whole scene. */
.web:focus { outline: none; }
.pointer { fill: none; stroke: white; stroke-width: 2; stroke-dasharray: 5 3; opacity: 0; }
.web:focus-visible .pointer { opacity: 0.5; }
.web .pointer.in-use { opacity: 1; }
