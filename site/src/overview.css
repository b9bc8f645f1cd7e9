.key { display: grid; gap: 0.35rem; margin: 0; padding: 0; font-size: 0.8rem; line-height: 1.3 }
.key li { display: flex; align-items: center; gap: 0.5rem; margin: 0 }
.trades { grid-template-columns: 1fr 1fr }
.hatching {
  flex: none;
  width: 1.25em;
  height: 1.8em;
  border: 1px solid var(--wall);
  background: repeating-linear-gradient(135deg, var(--destructive) 0 0.6px, var(--destructive-soft) 1px 4px);
}
