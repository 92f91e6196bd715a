.notes { display: grid; gap: 0.5rem; margin: 0; padding: 0; list-style: none; }
.notes:empty, .figures:empty { display: none; }

li {
  display: flex;
  flex-wrap: wrap;
  align-items: center;
  gap: 0.25rem 1.25rem;
  margin: 0;
  padding: 0.5rem 1rem;
  border-radius: var(--radius);
  background: var(--marigold-wash);
}

.figures { --script-height: 5rem; display: flex; flex-wrap: wrap; gap: 0.75rem; color: var(--ink); }
figure { margin: 0; text-align: center; }
figcaption { margin: -0.3rem 0 0; color: inherit; font-size: 0.95rem; font-weight: 700; }

.words { flex: 1 1 14rem; overflow-wrap: anywhere; }
h4, p { margin: 0; }
