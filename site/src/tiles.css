.tiles {
  display: grid;
  grid-template-columns: repeat(auto-fill, minmax(var(--tile-width, 4.4rem), 1fr));
  gap: 0.35rem;
}

.tile {
  display: grid;
  grid-template-columns: minmax(0, 1fr);
  gap: 0;
  justify-items: center;
  height: auto;
  padding: 0.15rem 0.15rem 0.45rem;
  border: 1px solid var(--rule);
  border-radius: 0.5rem;
  color: var(--ink);
  cursor: pointer;
}

.tile:hover { border-color: var(--marigold); background: var(--marigold-wash); }
.unmet { border-style: dashed; color: var(--muted-foreground); }
b { margin: -0.2rem 0 0.2rem; color: var(--foreground); font-size: 0.95rem; line-height: 1.2; }
