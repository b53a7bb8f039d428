.week-chart { margin: 1.5rem 0 }
figcaption { justify-content: space-between; color: inherit; font-size: inherit }
.plot { display: flex; margin-top: 2.25rem; print-color-adjust: exact }
.week { flex: 1; min-width: 0; text-align: center; color: var(--muted-foreground) }
.column { display: flex; flex-direction: column-reverse; align-items: center; height: 10rem; margin-bottom: .35rem; border-bottom: 1px solid var(--border) }
.column > * { flex: none }
.column > span { width: min(60%, 3.5rem) }
