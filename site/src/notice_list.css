.notices { max-height: 40dvh; overflow-y: auto }
.notice {
  display: flex;
  align-items: start;
  gap: 1rem;
  padding: 0.5rem var(--edge);
  border-bottom: 1px solid var(--hard-hat);
  background: var(--warning-soft);
}
.words { display: grid; flex: 1; gap: 0.25rem; overflow-wrap: anywhere }
p { display: flex; flex-wrap: wrap; align-items: baseline; gap: 0 0.6rem; margin: 0 }
.whereabouts { font-weight: 600 }
.sent { margin-inline-start: auto }
.dates { font-size: 0.85rem }
a { color: inherit; font-weight: 700 }

/* A long list scrolls by itself, or it would push the news that follows out of sight. The half line
   shows that there's more. */
@media (width < 48rem) {
  .dates { max-height: 2.5lh; overflow-y: auto }
}

@media print {
  .notices { display: none }
}
