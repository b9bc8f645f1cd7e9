.refusals {
  display: grid;
  justify-items: start;
  gap: 0.5rem;
  padding: 0.75rem;
  border-inline-start: 3px solid var(--destructive);
  background: var(--destructive-soft);
  font-size: 0.85rem;
  overflow-wrap: anywhere;
}
ul { display: grid; gap: 0.4rem; margin: 0; padding: 0; list-style: none }
li { margin: 0 }
