.who { display: flex; align-items: center; gap: 0.6rem; padding-right: 2rem; font-size: 1.5rem }
.who h2 { font-size: 1.25rem; overflow-wrap: anywhere }
.who p { margin: 0; font-size: 0.8rem }
.details { display: grid; gap: 0.4rem; overflow-wrap: anywhere }
.details p { margin: 0 }
.standing { font-weight: 600 }
.run { display: grid; gap: 0.5rem; padding-top: 0.75rem; border-top: 1px solid var(--wall) }
.run h3 { margin: 0 }
.half-days { max-height: 17rem; overflow-y: auto }
