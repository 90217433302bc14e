.stage { position: absolute; inset: 0.5rem 0 5.5rem; }

/* Each drawing is a layer of its own, so that a ringing span doesn't repaint the leaves. */
.stage > :global(svg) {
  position: absolute;
  width: 100%;
  height: 100%;
  overflow: visible;
  will-change: transform;
}

/* A narrow window crops the trunks, to leave more room for the web. */
@media (max-aspect-ratio: 1) {
  .stage { inset: 4rem -16vw 9rem; }
}
