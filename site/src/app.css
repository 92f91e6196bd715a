.desk { max-width: 76rem; margin-inline: auto; padding: 1rem clamp(0.6rem, 3vw, 2rem) 3rem; }

header {
  display: flex;
  flex-wrap: wrap;
  align-items: center;
  justify-content: space-between;
  gap: 0.5rem 2rem;
  margin-bottom: 1rem;
}

.brand { display: flex; align-items: center; gap: 0.75rem; }

.seal {
  --script-height: 2.9rem;
  display: grid;
  flex: none;
  place-items: center;
  width: 3rem;
  height: 3rem;
  border-radius: 50%;
  background: var(--ink);
  color: var(--paper);
}

h1 { margin: 0; color: var(--ink); font-size: clamp(1.2rem, 4vw, 1.6rem); }
hgroup p { margin: 0; font: 400 0.9rem/1.4 var(--font-sans); letter-spacing: 0; }
main { max-width: none; margin: 0; padding: 0; }

@media (max-width: 40rem) {
  hgroup p { display: none; }
  header :global([role="tablist"]) { flex-grow: 1; justify-content: space-between; gap: 0.4rem; }
  header :global([role="tab"]) { font-size: 0.85rem; }
}
