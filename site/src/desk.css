.work { display: grid; grid-template-columns: minmax(0, 1fr); gap: 1rem; }
.drill { display: grid; grid-template-columns: minmax(0, 1fr); align-items: start; gap: 1rem; }

@media (min-width: 58rem) {
  .drill { grid-template-columns: minmax(0, 1fr) 22.5rem; }
}
