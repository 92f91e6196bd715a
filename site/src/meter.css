.meter { display: inline-flex; gap: 2px; vertical-align: middle; }

i {
  box-sizing: border-box;
  width: 0.5rem;
  height: 0.5rem;
  border-radius: 50%;
  background: var(--rule);
}

.full { background: var(--marigold); }
.familiar .full { background: var(--right); }
.lost { border: 1.5px solid var(--misread); background: none; }
