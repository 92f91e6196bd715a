@import "stet/look";

@palette { color: #33418f; gray: warm }

:root {
  --radius: 0.7rem;
  --font-size: 15px;
  --font-heading: "Iowan Old Style", "Palatino Linotype", Palatino, Georgia, "Liberation Serif", serif;
  --font-spelling: ui-monospace, "SF Mono", Menlo, Consolas, "DejaVu Sans Mono", monospace;

  /* The page is a paper form, filled in with blue ink and corrected in red. */
  --desk: light-dark(#f3ecdd, #16151c);
  --paper: light-dark(#fffdf7, #211f2a);
  --rule: light-dark(#dfd4bc, #3b3848);
  --ink: light-dark(#1f2a68, #dfe3ff);
  --faint-ink: light-dark(#c9c3b8, #575468);
  --misread: light-dark(#b5301a, #ff9c85);
  --misread-wash: light-dark(#fde5da, #47262a);
  --right: light-dark(#1e6b45, #7fd8a6);
  --right-wash: light-dark(#e2f2e4, #1d3a2e);
  --marigold: light-dark(#dd8a0c, #f2b544);
  --marigold-wash: light-dark(#fdf1d3, #2f2b36);
}

html, body { background: var(--desk); }

/* Letters as the key spells them. */
.spelling {
  font-family: var(--font-spelling);
  font-variant-ligatures: none;
}

.sheet {
  padding: clamp(1rem, 3vw, 1.5rem);
  border: 1px solid var(--rule);
  border-radius: var(--radius);
  background: var(--paper);
  box-shadow: 0 8px 24px -16px rgb(60 40 0 / 35%);
}

.caption {
  margin: 0;
  color: var(--muted-foreground);
  font: 600 0.75rem/1.4 var(--font-sans);
  letter-spacing: 0.08em;
  text-transform: uppercase;
}
