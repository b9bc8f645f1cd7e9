.drag-area { fill: transparent; cursor: crosshair }
.span-fields { display: grid; grid-template-columns: repeat(3, minmax(0, 1fr)); gap: 0.5rem }

/* The form covers up to 70dvh. */
.in-view { position: absolute; inset-inline: 0; height: 2.5rem; scroll-margin-block: 5rem 70dvh; pointer-events: none }
