@import "stet/look";

@palette { color: #f0d69a; gray: cool }

:root {
  --font-heading: "Iowan Old Style", "Palatino Linotype", Palatino, Georgia, serif;
  --radius: 0.7rem;
}

main { position: fixed; inset: 0; overflow: clip; }

main > header {
  position: absolute;
  inset: 0.75rem 1rem auto 1.25rem;
  display: flex;
  align-items: center;
  justify-content: space-between;
  pointer-events: none;
}

h1 {
  margin: 0;
  font-size: clamp(1.1rem, 2.2vw, 1.6rem);
  font-style: italic;
  font-weight: 400;
  color: #f7efd2;
  text-shadow: 0 1px 10px #070b1d, 0 0 4px #070b1d;
}
