.roster {
  display: grid;
  grid-template-columns: minmax(0, 1fr);
  align-content: start;
  gap: 1rem;
  width: 100%;
  max-width: 96rem;
  margin-inline: auto;
  padding: 1.25rem var(--margin) 2rem;
}
header {
  grid-column: 1 / -1;
  display: flex;
  flex-wrap: wrap;
  align-items: end;
  justify-content: space-between;
  gap: 0.75rem 2rem;
  padding-bottom: 0.9rem;
  border-bottom: 3px double var(--wall);
}
hgroup { display: grid; gap: 0.1rem }
hgroup > * { margin: 0 }
h1 { font-size: clamp(1.45rem, 2.4vw, 2.2rem); line-height: 1.15 }
.summary { font-family: var(--font-heading); font-size: 1.05rem; font-style: italic }
