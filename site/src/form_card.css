.form-card {
  display: grid;
  grid-template-columns: minmax(0, 1fr);
  gap: 0.75rem;
}

header {
  display: flex;
  align-items: center;
  justify-content: space-between;
  gap: 1rem;
}

header label { font-size: 0.85rem; font-weight: 400; }

.name {
  /* It only shrinks below its usual height in a window that's too short to show it whole. */
  --usual-height: clamp(8rem, 24vh, 12.5rem);
  --script-height: min(var(--usual-height), 100vh - 1.5rem);
  display: flex;
  justify-content: center;
  padding: 0.5rem 1rem;
  border: 1.5px solid var(--rule);
  border-radius: 0.3rem;
  color: var(--ink);
}

form { display: grid; gap: 0.4rem; max-width: none; }
form p { margin: 0; font-size: 0.875rem; }
.refusal { color: var(--misread); font-weight: 600; }

.answer-row { display: flex; flex-wrap: wrap; gap: 0.5rem; }
.answer-row input { flex: 1 1 12rem; width: 0; min-width: 0; height: 3rem; font-size: 1.35rem; }
#answer { scroll-margin-block: 0.5rem; }
button { height: 3rem; padding-inline: 1.25rem; }

.verdict {
  display: flex;
  flex-wrap: wrap;
  align-items: center;
  justify-content: space-between;
  gap: 0.5rem 1rem;
}

.verdict h3 { margin: 0; font-size: 1.35rem; }
.verdict p { margin: 0; overflow-wrap: anywhere; }
.verdict-right h3 { color: var(--right); }
.verdict-misread h3 { color: var(--misread); }
.reading { font-size: 1.15rem; }

@media (max-width: 40rem) {
  .name { --usual-height: 8rem; padding: 0.25rem; }
  .answer-row input { flex-basis: 100%; }
  button.primary { flex-grow: 1; }
}

@media (prefers-reduced-motion: no-preference) {
  .name > :global(*) { animation: write-in 450ms ease-out; }
}

@keyframes write-in {
  from { clip-path: inset(0 100% 0 0); }
  to { clip-path: inset(0); }
}
