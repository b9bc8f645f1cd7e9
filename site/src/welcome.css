.welcome {
  display: flex;
  flex-wrap: wrap;
  align-items: center;
  justify-content: center;
  gap: 2rem 6rem;
  min-height: 100dvh;
  padding: 2rem var(--margin);
}
.welcome > div { flex: 0 1 24rem }
h1 { font-size: clamp(2rem, 9vw, 2.7rem); line-height: 1.1 }
.lede { font: italic 1.15rem/1.4 var(--font-heading) }
svg { height: min(86dvh, 48rem); max-width: 100% }
path { stroke: var(--ink); stroke-width: 0.5 }
text { fill: var(--ink); font: italic 13px var(--font-heading) }
