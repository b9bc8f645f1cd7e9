.notices { max-height: 40dvh; overflow-y: auto }
.notice {
  display: flex;
  align-items: center;
  gap: 1rem;
  padding: 0.5rem var(--edge);
  border-bottom: 1px solid var(--hard-hat);
  background: var(--warning-soft);
}
p { display: flex; flex: 1; flex-wrap: wrap; align-items: baseline; gap: 0 0.6rem; margin: 0 }
.whereabouts { font-weight: 600 }
.detail { flex-basis: 100% }
small { margin-inline-start: auto }
a { color: inherit; font-weight: 700 }

@media print {
  .notices { display: none }
}
