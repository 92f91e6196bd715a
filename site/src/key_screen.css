.key-screen { --script-height: 4rem; --tile-width: 4.6rem; display: grid; gap: 1rem; }

h2 { margin: 0; }
h2 + p { margin: 0.1rem 0 0.9rem; }

.rules {
  display: grid;
  grid-template-columns: repeat(auto-fit, minmax(13rem, 1fr));
  gap: 0.75rem;
  margin: 0;
  padding: 0;
  list-style: none;
}

.rules li { margin: 0; padding: 0.25rem 0.9rem 0.75rem; border-radius: var(--radius); background: var(--marigold-wash); }
.rules p { margin: 0; font-size: 0.875rem; }
.example { margin-inline-end: 0.5rem; color: var(--ink); }
