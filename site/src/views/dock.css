.dock {
  position: absolute;
  inset: auto 0.5rem 0.75rem;
  display: grid;
  justify-items: center;
  gap: 0.5rem;
  pointer-events: none;
}

.notice {
  display: flex;
  align-items: center;
  gap: 0.5rem;
  margin: 0;
  padding: 0.4rem 1rem;
  border: 1px solid #f0d69a80;
  border-radius: 2rem;
  background: #0a1124e6;
  color: #f0d69a;
}

.notice.unsaved { display: grid; gap: 0; border-radius: 1rem; text-align: center; }

.remark {
  margin: 0;
  text-align: center;
  text-wrap: balance;
  color: #e6edff;
  text-shadow: 0 1px 8px #070b1d, 0 0 3px #070b1d;
}

.controls { display: flex; flex-wrap: wrap; justify-content: center; gap: 0.4rem 0.6rem; }

.controls > div {
  display: flex;
  align-items: center;
  gap: 0.2rem;
  padding: 0.3rem;
  border: 1px solid #ffffff1a;
  border-radius: 1rem;
  background: #0a1124e6;
  pointer-events: auto;
}

.controls [aria-pressed=true] { background: #f0d69a; color: #1b1830; }
.tune { min-width: 5.8rem; }
select { width: auto; border-color: transparent; background-color: #0a1124; }

/* Without their icons, the tools leave room for Rain beside them, and no more rows cover the web. */
@media (max-width: 800px) {
  .tools :global(svg) { display: none; }
}
