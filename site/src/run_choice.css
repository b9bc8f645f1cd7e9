h2 { overflow-wrap: anywhere }
.choices label { padding-block: 0.35rem; font-size: 0.85rem }

/* The half days and the refusals give way and scroll, so the warnings and buttons stay in view. */
form { display: flex; flex-direction: column; max-height: calc(100dvh - 6rem) }
.choices { min-height: 4rem }
form :global(.refusals ul) { max-height: 20dvh; overflow-y: auto }

/* The padding leaves room for a focus ring. */
form, .choices { overflow-y: auto; margin-inline: -4px; padding-inline: 4px }

/* On a screen that's too short for the rest, the whole form scrolls behind its buttons. */
footer { position: sticky; bottom: 0; padding-bottom: 4px; background: var(--popover) }
