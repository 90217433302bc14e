@import "stet/look";

@palette { color: #f0d69a; gray: cool }

:root {
  --font-heading: "Iowan Old Style", "Palatino Linotype", Palatino, Georgia, serif;
  --radius: 0.7rem;
}

main { position: fixed; inset: 0; overflow: clip; }

.toasts { --toasts-inset: 4.25rem 1rem auto auto; }
