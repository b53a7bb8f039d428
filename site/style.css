@import "stet/look";

@palette { color: #1f5f8b; gray: cool }

.short-form { max-width: 26rem }

.sign-in { width: 100%; max-width: 24rem; margin-inline: auto }
.signed-out { visibility: hidden }
.sign-in-again { width: 26rem; border: 0; background: none; box-shadow: none }
.sign-in-again[open] { display: grid; gap: 1rem }
.sign-in-again > .row { order: -1 }
.sign-in-again::backdrop { background: var(--background) }
fieldset[name=code] { display: contents }

.two-lines { display: grid; line-height: 1.35 }
.two-lines small { color: var(--muted-foreground); font-weight: 400 }

.request .total { display: flex; justify-content: space-between; align-items: baseline; border-top: 1px solid var(--border); padding-top: 1rem }
.request output { font-size: 1.5rem; font-weight: 650; font-variant-numeric: tabular-nums }
.request footer { justify-content: space-between; align-items: center }
