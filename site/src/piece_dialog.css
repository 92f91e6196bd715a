.piece { width: min(38rem, 100vw - 2rem); max-width: none; background: var(--paper); }

.portrait {
  --script-height: clamp(5rem, 22vw, 8rem);
  display: grid;
  grid-template-columns: auto 1fr auto;
  align-items: start;
  gap: 1rem;
  margin-bottom: 0.75rem;
}

.drawing { color: var(--ink); }
h2 { margin: 0; font-family: var(--font-spelling); font-size: 2rem; }
p { margin: 0 0 0.25rem; }
footer { display: flex; align-items: center; justify-content: end; gap: 1rem; margin-top: 1rem; }
