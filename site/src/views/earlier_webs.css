.earlier { width: min(48rem, 100vw - 2rem); max-width: none; background: #0d152c; }
header { display: flex; align-items: center; justify-content: space-between; }

ol {
  display: grid;
  grid-template-columns: repeat(auto-fill, minmax(clamp(7.5rem, 22vw, 10rem), 1fr));
  gap: 0.5rem;
  margin: 0;
  padding: 0;
  list-style: none;
}

ol:focus { outline: none; }
li { position: relative; }
li > :global(.icon) { position: absolute; inset: auto 0.1rem 0.3rem auto; }

.entry { display: grid; width: 100%; padding: 0.3rem; border-radius: 0.7rem; text-align: start; }
.entry:hover { background: #ffffff14; }
b { margin-top: 0.3rem; color: #f0d69a; }
