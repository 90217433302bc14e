@import "stet/look";

@palette { color: #f0d69a; gray: cool }

:root {
  --font-heading: "Iowan Old Style", "Palatino Linotype", Palatino, Georgia, serif;
  --radius: 0.7rem;
}

/* The scene has the first row and the controls the second, so neither can cover the other. */
main {
  position: fixed;
  inset: 0;
  display: grid;
  grid-template: minmax(0, 1fr) minmax(5.5rem, auto) / minmax(0, 1fr);
  overflow: clip;
}

@media (max-aspect-ratio: 1) {
  main { grid-template-rows: minmax(0, 1fr) minmax(9rem, auto); }
}

.toasts { --toasts-inset: 4.25rem 1rem auto auto; }
