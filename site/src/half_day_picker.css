.half-days { display: grid; gap: 0.4rem }
.turner { display: flex; align-items: center; justify-content: space-between }
.days {
  display: grid;
  grid-auto-columns: minmax(0, 1fr);
  grid-auto-flow: column;
  grid-template: 2rem 2.25rem 2.25rem / auto;
  align-items: center;
  gap: 2px;
}
.days > small { font-size: 0.7rem; line-height: 1.2; text-align: center }
.days label {
  display: grid;
  grid-template-columns: auto;
  place-content: center;
  gap: 0;
  height: 100%;
  border: 1px solid var(--concrete);
}
.days label:has(:checked) { background: var(--warning-soft) }
.days label:has(:disabled) { border-style: dashed }
.days input { margin: 0 }
