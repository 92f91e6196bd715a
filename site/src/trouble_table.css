.piece { display: inline-flex; align-items: center; gap: 0.75rem; cursor: pointer; }
.piece:hover { text-decoration: underline; }
.drawing { min-width: 3rem; color: var(--ink); text-align: center; }
