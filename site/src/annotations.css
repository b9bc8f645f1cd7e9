/* Sizes are in the column's units, so the words scale with the drawing. */
.note { position: absolute; right: 0.5cqw; translate: 0 -50%; font-size: 4.45cqw }
.note > * {
  display: block;
  width: fit-content;
  max-width: 100%;
  min-height: 0;
  margin: 0;
  padding: 0.1em 0.25em 0.1em 0.4em;
  border-left: 2px solid var(--trade, currentColor);
  border-radius: 0;
  background: var(--paper);
  font-size: inherit;
  line-height: 1.24;
  text-align: left;
}
strong, span, small, em { display: block; overflow: hidden; text-overflow: ellipsis; white-space: nowrap }
small { color: var(--muted-foreground); font-size: 0.92em }
em { font-family: var(--font-heading) }
mark { padding: 0 0.35em; background: var(--hard-hat); color: #1c1a17 }
.note > .pencil { border-left: 2px dotted var(--pencil); color: var(--muted-foreground) }
.open { color: var(--success) }
.closed { color: var(--destructive) }
button:hover strong { text-decoration: underline }
