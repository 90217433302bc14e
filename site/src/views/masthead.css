header {
  position: absolute;
  inset: 0.75rem 1rem auto 1.25rem;
  display: flex;
  align-items: center;
  justify-content: space-between;
  pointer-events: none;
}

h1 {
  margin: 0;
  font-size: clamp(1.1rem, 2.2vw, 1.6rem);
  font-style: italic;
  font-weight: 400;
  color: #f7efd2;
  text-shadow: 0 1px 10px #070b1d, 0 0 4px #070b1d;
}

.actions {
  display: flex;
  gap: 0.2rem;
  padding: 0.2rem;
  border: 1px solid #ffffff1a;
  border-radius: 0.9rem;
  background: #0a1124e6;
  pointer-events: auto;
}
