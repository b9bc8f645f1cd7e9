.board {
  display: grid;
  grid-template: "cutaway lead" auto "cutaway aside" 1fr / minmax(0, 1fr) 19rem;
  gap: 1.25rem 1.75rem;
}
.board > :global(.cutaway) { grid-area: cutaway; align-self: start }
.lead { grid-area: lead; --gap: 0.6rem }
aside { grid-area: aside; display: grid; align-content: start; gap: 1.25rem; --gap: 0.6rem }
aside > :global(*) { padding-top: 0.75rem; border-top: 1px solid var(--wall) }
.panel { position: relative; padding: 1rem; border-top: 3px solid var(--ink) }
.close { position: absolute; top: 0.6rem; right: 0.6rem }

@media screen and (width < 79rem) {
  .board { grid-template: "lead" "cutaway" "aside" / minmax(0, 1fr) }
  .panel {
    position: fixed;
    inset: auto 0 0 auto;
    width: min(100%, 30rem);
    z-index: 50;
    max-height: 70dvh;
    overflow-y: auto;
    box-shadow: 0 -0.5rem 2rem #0003;
  }
}
/* Otherwise the page ends before the lowest floors are clear of the panel. */
@media screen and (width < 60rem) {
  .board:has(.panel) { padding-bottom: 40dvh }
}
@media print {
  .board { display: block }
  .lead { display: none }
}
