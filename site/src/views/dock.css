.dock {
  position: relative;
  grid-row: 2;
  align-self: end;
  margin: 0 0.5rem 0.75rem;
  pointer-events: none;
}

/* These lie over the scene and let a touch through, so that a long remark doesn't resize it. */
.messages {
  position: absolute;
  inset: auto 0 calc(100% + 0.5rem);
  display: grid;
  justify-items: center;
  gap: 0.5rem;
}

.notice {
  display: flex;
  align-items: center;
  gap: 0.5rem;
  margin: 0;
  padding: 0.4rem 1rem;
  border: 1px solid #f0d69a80;
  border-radius: 2rem;
  background: #0a1124e6;
  color: #f0d69a;
}

.notice.unsaved { display: grid; gap: 0; border-radius: 1rem; text-align: center; }

.remark {
  margin: 0;
  text-align: center;
  text-wrap: balance;
  color: #e6edff;
  text-shadow: 0 1px 8px #070b1d, 0 0 3px #070b1d;
}

.controls { display: flex; flex-wrap: wrap; justify-content: center; gap: 0.4rem 0.6rem; }

.controls > div {
  display: flex;
  align-items: center;
  gap: 0.2rem;
  padding: 0.3rem;
  border: 1px solid #ffffff1a;
  border-radius: 1rem;
  background: #0a1124e6;
  pointer-events: auto;
}

.controls [aria-pressed=true] { background: #f0d69a; color: #1b1830; }
.tune { min-width: 5.8rem; }
select { width: auto; border-color: transparent; background-color: #0a1124; }

/* Without their icons, the tools leave room for Rain beside them. Another row of controls would
   take its height from the scene. */
@media (max-width: 800px) {
  .tools :global(svg) { display: none; }
}

/* Buttons are larger for a finger, so the room comes out of what's around them. If a font is too
   wide even so, the list of scales shrinks rather than start another row. */
@media (pointer: coarse) and (max-width: 900px) {
  .controls { gap: 0.3rem; }
  .controls > div { gap: 0; padding: 0.15rem; border-radius: 0.85rem; }
  .controls button { min-width: 44px; padding-inline: 0.6rem; }
  .controls .tuner { flex: 1 1 11.75rem; min-width: 0; max-width: max-content; }
  .controls .tune { flex: none; min-width: 5.2rem; padding-inline: 0.3rem; }
  select { min-width: 0; padding-inline: 0.5rem 1.75rem; }
}
