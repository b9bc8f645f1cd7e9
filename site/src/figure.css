.legs, .head { fill: var(--ink) }
.body { fill: var(--trade) }
.hat { fill: var(--hard-hat); stroke: var(--ink); stroke-width: 0.5 }
.stripe { fill: none; stroke: #fff; stroke-width: 0.7; opacity: 0.8 }
.pencil > * { fill: var(--paper); stroke: var(--pencil); stroke-width: 0.8; stroke-linejoin: round }
.pencil > .stripe { fill: none; stroke-width: 0.4 }
.portrait { flex: none; width: 1.25em; height: 2em }
