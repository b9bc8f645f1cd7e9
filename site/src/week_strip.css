.week { display: flex; flex: 0 1 37rem; align-items: center; min-width: 0 }
.step { display: grid; place-items: center; width: 1.6rem; height: 3.4rem; margin-top: 1.2rem; color: inherit }
.days {
  display: grid;
  flex: 1;
  grid-auto-columns: minmax(0, 1fr);
  grid-template-columns: auto;
  grid-auto-flow: column;
  grid-template-rows: auto 1.8rem 1.8rem;
  gap: 2px;
}
.day { color: var(--muted-foreground); font-size: 0.75rem; text-align: center; white-space: nowrap }
.day b { color: var(--ink) }
.half {
  display: flex;
  align-items: center;
  justify-content: center;
  gap: 0.2rem;
  border: 1px solid var(--concrete);
  background: var(--shaft);
  color: var(--ink);
  font-size: 0.8rem;
  text-decoration: none;
}
.days > small { align-self: center; padding-right: 0.2rem; font-size: 0.65rem }
.half :global(svg) { width: 0.72rem; height: 0.72rem; opacity: 0.7 }
.half:hover { border-color: var(--ink) }
.shut { border-style: dashed; background: none; color: var(--muted-foreground) }
.mine { box-shadow: inset 0 -4px var(--hard-hat) }
.half[aria-current] { border-color: var(--ink); background: var(--ink); color: var(--paper) }
