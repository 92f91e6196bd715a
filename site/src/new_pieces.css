.new-pieces {
  display: grid;
  grid-template-columns: repeat(auto-fit, minmax(min(17rem, 100%), 1fr));
  gap: 0.5rem 1.25rem;
  margin: 0.75rem 0 0;
  padding: 0;
  list-style: none;
}

li { display: flex; align-items: center; gap: 0.9rem; margin: 0; }

.drawing {
  --script-height: 4.5rem;
  flex: none;
  min-width: 4.5rem;
  padding-inline: 0.4rem;
  border-radius: var(--radius);
  background: var(--marigold-wash);
  color: var(--ink);
  text-align: center;
}

b { margin-inline-end: 0.5rem; font-size: 1.25rem; }
small { color: var(--muted-foreground); }
p { margin: 0; font-size: 0.875rem; line-height: 1.35; }
