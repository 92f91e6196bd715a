.milestone {
  --script-height: 3.5rem;
  display: grid;
  grid-template-columns: auto 1fr;
  align-items: center;
  gap: 1rem;
  margin: 0;
  padding: 0.25rem 1rem;
  border-radius: var(--radius);
  background: var(--right-wash);
  color: var(--right);
}
