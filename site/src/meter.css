.meter { display: inline-flex; gap: 2px; vertical-align: middle; }

i {
  box-sizing: border-box;
  width: 0.5rem;
  height: 0.5rem;
  border-radius: 50%;
  background: var(--rule);
}

.full { background: var(--marigold); }
.familiar .full { background: var(--right); }
.lost { border: 1.5px solid var(--misread); background: none; }

/* High contrast replaces every colour but the system's own, so a pip is a ring or a disc. */
@media (forced-colors: active) {
  i { border: 1px solid CanvasText; }
  .meter .full { background: CanvasText; }
  .lost { border-style: dotted; }
}
