/* On a narrow screen, the shafts are swiped through one at a time. */
.cutaway {
  display: grid;
  grid-template-columns: repeat(4, minmax(14.25rem, 1fr));
  overflow-x: auto;
  scroll-snap-type: x proximity;
}
@media screen and (width < 40rem) {
  .cutaway { grid-template-columns: repeat(4, 82%) }
}
@media print {
  .cutaway { grid-template-columns: repeat(4, 1fr) }
}

.column { container-type: inline-size; scroll-snap-align: start }
hgroup { display: block; padding-left: 8.4% }
h2 { font-size: 1.15rem }
hgroup p { margin: 0; font-size: 0.8rem }
.drawing { position: relative }
.drawing > svg { display: block; width: 100%; user-select: none }

.leader { fill: none; stroke: var(--ink); stroke-width: 0.5 }
.span { fill: var(--trade); fill-opacity: 0.16; stroke: var(--trade); stroke-width: 0.6 }
.plank { stroke: var(--ink); stroke-width: 2 }
.pencil .span { fill-opacity: 0; stroke: var(--pencil); stroke-width: 0.8; stroke-dasharray: 3 2 }
.pencil .plank { stroke: var(--pencil); stroke-width: 0.8 }
.falling { fill: none; stroke: var(--destructive); stroke-width: 1.6 }
.open-place { fill: var(--shaft); stroke: var(--success); stroke-width: 1 }
.closed { overflow: hidden }
.closed rect { fill: var(--destructive); opacity: 0.06 }
.closed path { stroke: var(--destructive); stroke-width: 0.6; opacity: 0.5 }
.occupant { cursor: pointer }
.picked .span, .wanted { fill: var(--hard-hat); fill-opacity: 0.45; stroke: var(--ink); stroke-width: 1 }
.wanted { stroke-dasharray: 4 3 }
