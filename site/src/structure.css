.earth { fill: var(--earth) }
.slab { fill: var(--concrete) }
.steel { fill: none; stroke: var(--concrete); stroke-width: 1.2 }
.street { stroke: var(--ink); stroke-width: 1.2 }
.hoistway { fill: var(--shaft); stroke: var(--wall); stroke-width: 4 }
.landing { stroke: var(--concrete); stroke-width: 0.8 }
.machine { fill: var(--paper); stroke: var(--wall); stroke-width: 1 }
.crane { fill: none; stroke: var(--crane); stroke-width: 0.8; stroke-linejoin: round }
.crane rect { fill: var(--crane) }
.floor-number { fill: var(--muted-foreground); font-size: 10px; text-anchor: end }
