.headcount { flex: 1; max-width: none; grid-template-columns: 1fr 4.5rem auto; align-items: center; gap: 0.5rem }

/* A refusal goes on a line of its own. */
.headcount > :global(:not(.shaft, input, button)) { grid-column: 1 / -1; order: 1 }
