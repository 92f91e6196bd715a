.syllables {
  display: flex;
  flex-wrap: wrap;
  gap: 0.5rem;
  margin: 0.75rem 0 0;
  padding: 0;
  list-style: none;
}

.box {
  display: flex;
  flex-grow: 1;
  flex-wrap: wrap;
  justify-content: center;
  gap: 0.6rem;
  margin: 0;
  padding: 0.25rem 0.6rem 0.5rem;
  border: 1px solid var(--rule);
  border-radius: var(--radius);
}

.misread { border-color: var(--misread); background: var(--misread-wash); }

/* Each kind of thing has its own row, so that they line up even where a column lacks one. */
.column {
  --script-height: 4rem;
  display: grid;
  grid-template-rows: 4rem 1.5rem 1.25rem;
  align-content: start;
  justify-items: center;
}

.drawing { color: var(--ink); }
.expected { grid-row: 2; font-size: 1.1rem; }
.kind { grid-row: 3; color: var(--muted-foreground); font-size: 0.7rem; }
.typed { grid-row: 4; color: var(--right); font-size: 0.95rem; overflow-wrap: anywhere; }
.wrong .typed { color: var(--misread); font-weight: 700; }

.change { display: flex; align-items: center; gap: 0.25rem; height: 1.25rem; color: var(--right); }
.change small { color: inherit; font-size: 0.75rem; font-weight: 700; }
.fell { color: var(--misread); }
.unmoved { color: var(--muted-foreground); font-size: 0.7rem; }
