aside {
  --script-height: 3.2rem;
  --tile-width: 3.5rem;
  display: flex;
  flex-direction: column;
  gap: 0.5rem;
}

header { display: flex; flex-wrap: wrap; align-items: center; justify-content: space-between; gap: 0.5rem; }
label { font-size: 0.85rem; font-weight: 400; }
progress { flex: none; width: 100%; }
p { margin: 0; font-size: 0.85rem; }

@media (min-width: 58rem) {
  aside { position: sticky; top: 1rem; max-height: calc(100dvh - 7.5rem); }

  /* The padding leaves room for a tile's focus ring. */
  .scroller { margin: -4px; padding: 4px; overflow-y: auto; }
}

@media (forced-colors: active) {
  progress { border: 1px solid CanvasText; }
  progress::-webkit-progress-value { background: CanvasText; }
  progress::-moz-progress-bar { background: CanvasText; }
}
