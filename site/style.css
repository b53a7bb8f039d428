@import "stet/look";

@palette { color: #1f5f8b; gray: cool }

/* In the top bar, a long name gives way to the links. */
.shell > header > .account { flex: 1 1 0; min-width: 0; justify-content: end }
.account a { overflow: hidden; text-overflow: ellipsis; white-space: nowrap }
.account button { flex: none }
:root { --head: 3.75rem }
/* A planner's six links get a row of their own on a tablet, and smaller words on a small phone. */
@media screen and (48rem < width < 70rem) {
  .shell > .planner-bar { flex-wrap: wrap; height: auto; padding-block: .5rem }
  .shell > .planner-bar nav { order: 1; flex: 0 0 100% }
  :root:has(.planner-bar) { --head: 6rem; scroll-padding-top: var(--head) }
}
@media (width < 22.5rem) {
  .shell > .planner-bar nav a { font-size: 3vw }
}

.short-form { max-width: 26rem }

.sign-in { width: 100%; max-width: 24rem; margin-inline: auto }
.signed-out { visibility: hidden }
.sign-in-again { width: 26rem; border: 0; background: none; box-shadow: none }
.sign-in-again[open] { display: grid; gap: 1rem }
.sign-in-again > .row { order: -1 }
.sign-in-again::backdrop { background: var(--background) }
fieldset[name=code] { display: contents }

.distributor, .product { min-width: 12rem; overflow-wrap: anywhere }
.distributor small.warning { color: var(--warning) }

.product-picker { width: auto; min-width: 10rem; max-width: min(20rem, 100%) }

/* A week's number sorts as a number, but reads as a title. */
.by-week tr > :first-child { text-align: start }
.by-week th:first-child button { flex-direction: row; justify-content: start }
td a.row-link { font-weight: 600; color: var(--primary-text) }

.two-lines { display: grid; line-height: 1.35 }
.two-lines small:not(.warning) { color: var(--muted-foreground); font-weight: 400 }

.product-part { display: grid; gap: .75rem; border-top: 1px solid var(--border); padding-top: 1rem; overflow-wrap: anywhere }
.product-part > :is(h3, p) { margin: 0 }
.request-fields { display: grid; grid-template-columns: repeat(auto-fit, minmax(11rem, 1fr)); gap: .75rem }
.request .total { display: flex; justify-content: space-between; align-items: baseline }
.request output { font-size: 1.25rem; font-weight: 650; font-variant-numeric: tabular-nums }
.request :is(p, header) { max-width: none; margin: 0 }
.request .status { white-space: normal }

/* Save request stays at the foot of the window, above a phone's bottom bar. Scrolling to a field
   or a refusal stops clear of both. */
:root { --bottom-bar: 0rem; --foot: calc(var(--bottom-bar) + 1rem); scroll-padding-bottom: var(--foot) }
@media (width <= 48rem) { :root { --bottom-bar: 3.5rem } }
:root:has(.request) { --foot: calc(var(--bottom-bar) + 5.5rem) }
.request .save { display: flex; gap: 1rem; align-items: center; border-top: 1px solid var(--border); padding-block: .75rem; background: inherit }
.request .save button { flex: none }
@media screen {
  .request .save { position: sticky; bottom: var(--bottom-bar) }
  /* A long list of mistakes mustn't grow over the field that's being mended. */
  .request .save small { display: -webkit-box; -webkit-box-orient: vertical; -webkit-line-clamp: 3; overflow: hidden; overflow-wrap: anywhere }
}

/* Toasts go above that foot, and notices below the top bar, so that neither lands on the other. */
.toasts { --toasts-inset: auto 1rem var(--foot) auto; visibility: var(--toasts-visibility, inherit) }
#notices { top: var(--head); bottom: auto; max-height: calc(100dvh - var(--head) - var(--foot) - 4rem); overflow-y: auto }
/* A notice would quote a long order with a line for each figure. */
#notices * { white-space: normal }
/* "Saved" is out of date once a later save is refused, and could cover the refusal. */
:root:has(.form-error) { --toasts-visibility: hidden }
/* At its form's end, Save request would rise in among the messages. So a phone keeps it at the
   foot, and a wider window keeps the messages to its side. */
@media screen and (width <= 48rem) {
  .request .save { position: fixed; inset-inline: 0; padding-inline: 1rem }
  main:has(.request) { margin-bottom: 5.5rem }
}
@media (width > 48rem) { #notices { max-width: min(32rem, 100vw - 24rem) } }

.notice { max-width: none; display: flex; gap: .75rem; align-items: center; overflow-wrap: anywhere }
.notice svg { flex: none }

.repeat p { flex: 1 1 100%; max-width: none; margin: 0; overflow-wrap: anywhere }

.plan, .announcement { max-width: none; grid-template-columns: minmax(0, 1fr) }
.plan > h2 { margin-top: .75rem }
.plan-fields { display: flex; flex-wrap: wrap; gap: 1rem; align-items: start }
.plan-fields > div { flex: 1 1 9rem }
.plan-fields > div:nth-child(2) { flex: 3 1 14rem }
.plan .plan-fields > div { max-width: 16rem }
.plan-fields > button { margin-top: calc(1lh + 6px) }
.plan > p { max-width: none }
input.minimum { width: 6.5rem; text-align: end; font-variant-numeric: tabular-nums }
/* On a tablet, a row's two fields leave no room for its bar. */
@media (40rem < width < 62rem) {
  .plan :is(tr > :last-child, .bar-key) { display: none }
  .plan .sheet :is(th, td) + * { padding-inline-start: .25rem }
}
.verdict { max-width: none; display: flex; flex-wrap: wrap; gap: .25rem 1rem; color: var(--muted-foreground) }

/* A need's parts have the same colors in every bar and chart. */
:root { --minimum: light-dark(#17405e, #b5dcf7); --even-share: light-dark(#4a9ad0, #3f8fc4); --unmet: light-dark(#e0a040, #c98f35) }
.from-minimum { background: var(--minimum) }
.from-even-share { background: var(--even-share) }
.unmet { background: repeating-linear-gradient(135deg, var(--unmet) 0 2px, color-mix(in srgb, var(--unmet) 25%, transparent) 2px 5px) }
.need-bar, .bar-key { print-color-adjust: exact }
.need-bar { display: flex; height: .9rem; min-width: 8rem }
.sheet .bar-cell { width: 28% }
.bar-key { display: flex; flex-wrap: wrap; gap: .25rem 1.25rem; justify-content: end; margin: 0; padding: 0; list-style: none; font-size: .85em; color: var(--muted-foreground) }
.bar-key li { display: flex; gap: .4rem; align-items: center; margin: 0 }
.bar-key span, .parts dt span { width: .8rem; height: .8rem; border-radius: 2px; flex: none }

.buyer-week { align-items: start; --column-width: 20rem }
.buyer-week > .request { max-width: none }
.allotment .headline strong { font-size: 1.5rem; letter-spacing: -.02em }
.allotment .need-bar { border-radius: 4px; overflow: hidden }
.parts { display: grid; gap: .5rem; margin: 0 }
.parts div { display: flex; justify-content: space-between; gap: 1rem }
.parts dt { display: flex; gap: .5rem; align-items: center; color: inherit; font-weight: 400 }
.parts dd { margin: 0; font-weight: 600; font-variant-numeric: tabular-nums }

.welcome { display: grid; grid-template-columns: repeat(auto-fit, minmax(min(20rem, 100%), 1fr)); gap: 2rem 4rem; align-items: center; padding-block: 1.5rem }
.welcome h1 { font-size: clamp(2rem, 5vw, 3.25rem); line-height: 1.05; letter-spacing: -.03em }
.welcome h1 + p { font-size: 1.2rem }
.wordmark { display: flex; gap: .5rem; align-items: center; color: var(--primary-text); font-size: 1.25rem; font-weight: 700 }
