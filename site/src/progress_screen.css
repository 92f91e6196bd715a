.progress-screen { display: grid; grid-template-columns: minmax(0, 1fr); gap: 1rem; }

h2 { margin: 0 0 0.75rem; }
.stats { margin: 0; }
.stats > div { padding-top: 0; border: 0; }
.sheet { --background: var(--paper); }

.slips { display: grid; gap: 0.4rem; margin: 0; padding: 0; list-style: none; }

.slips li {
  display: grid;
  grid-template-columns: minmax(0, 12rem) minmax(3rem, 1fr) 5rem;
  align-items: center;
  gap: 0.75rem;
  margin: 0;
}

.track { height: 0.6rem; border-radius: 1rem; background: var(--desk); }
.bar { display: block; height: 100%; border-radius: inherit; background: var(--marigold); }
.slips b { text-align: end; }

footer { display: flex; flex-wrap: wrap; align-items: center; justify-content: space-between; gap: 0.5rem; }

@media (forced-colors: active) {
  .track { border: 1px solid CanvasText; }
  .bar { background: CanvasText; }
}
