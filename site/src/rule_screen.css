.steps { display: grid; grid-template-columns: repeat(auto-fit, minmax(13rem, 1fr)); gap: 1.5rem 2rem; padding: 0; list-style: none; counter-reset: step; max-width: none }
.steps li { display: grid; align-content: start; gap: .25rem; margin: 0; color: var(--muted-foreground); counter-increment: step }
.steps li::before { content: counter(step); display: grid; place-items: center; width: 1.75rem; height: 1.75rem; margin-bottom: .25rem; border-radius: 50%; background: var(--primary); color: var(--primary-foreground); font-weight: 600 }
.steps strong { color: var(--foreground) }

.playground p { max-width: none }
.playground input { width: 100% }
.playground .columns { --gap: 2rem }
.outcome { display: grid; gap: .5rem; align-content: start }
.share { display: grid; grid-template-columns: 2.75rem 4.75rem 1fr; gap: .75rem; align-items: center }
.share output { text-align: end; font-variant-numeric: tabular-nums }
.own { font-weight: 700 }
.fine-print { max-width: none }
