.run-list {
  display: grid;
  grid-template-columns: repeat(auto-fill, minmax(min(100%, 15rem), 1fr));
  gap: 0 1.5rem;
  margin: 0;
  padding: 0;
  list-style: none;
}
li { margin: 0; padding-block: 0.35rem; border-top: 1px solid var(--concrete); font-size: 0.85rem }
small { display: block; overflow-wrap: anywhere }
.badge { margin-inline-start: 0.5rem }
.mark-warning {
  margin: 0;
  padding: 0.4rem 0.6rem;
  background: var(--destructive-soft);
  font-size: 0.85rem;
  white-space: normal;
}
