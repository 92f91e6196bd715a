.piece { display: inline-flex; align-items: center; gap: 0.75rem; cursor: pointer; }
.piece:hover { text-decoration: underline; }
.drawing { min-width: 3rem; color: var(--ink); text-align: center; }

.misread-name {
  --script-height: 4rem;
  display: grid;
  grid-template-columns: minmax(0, 1fr);
  justify-items: start;
  padding-block: 0.25rem;
  color: var(--ink);
}

.spelling { overflow-wrap: anywhere; }

/* The piece and the name get the most room, so the other headings may need two lines. */
.in-pane :global(th:nth-child(1)) { width: 22%; }
.in-pane :global(th:nth-child(3)) { width: 26%; }
.in-pane :global(th *) { white-space: normal; }
.in-pane :global(th button) { height: auto; text-align: inherit; }

/* On a phone's card, the name goes under its label, so that a long one needn't shrink. */
@media (max-width: 30rem) {
  .in-pane :global(td):has(.misread-name) { padding-inline: 0; }
  .in-pane :global(td):has(.misread-name)::before { float: none; margin: 0; }
}
