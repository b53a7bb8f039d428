@import "stet/look";

@palette { color: #1f5f8b; gray: cool }

/* In the top bar, a long name gives way to the links. */
.shell > header > .account { flex: 1 1 0; min-width: 0; justify-content: end }
.account a { overflow: hidden; text-overflow: ellipsis; white-space: nowrap }
.account button { flex: none }
/* A planner's six links get a row of their own on a tablet, and smaller words on a small phone. */
@media screen and (48rem < width < 70rem) {
  .shell > .planner-bar { flex-wrap: wrap; height: auto; padding-block: .5rem }
  .shell > .planner-bar nav { order: 1; flex: 0 0 100% }
  /* That bar is two rows high. */
  :root:has(.planner-bar) { --head: 6rem; scroll-padding-top: var(--head) }
}
@media (width < 22.5rem) {
  .shell > .planner-bar nav a { font-size: 3vw }
}

.short-form { max-width: 26rem }

.sign-in { width: 100%; max-width: 24rem; margin-inline: auto }
.signed-out { visibility: hidden }
.sign-in-again { width: 26rem; border: 0; background: none; box-shadow: none }
.sign-in-again[open] { display: grid; gap: 1rem }
.sign-in-again > .row { order: -1 }
.sign-in-again::backdrop { background: var(--background) }
fieldset[name=code] { display: contents }

.distributor, .product { min-width: 12rem; overflow-wrap: anywhere }
.distributor small.warning { color: var(--warning) }

.product-picker { width: auto; min-width: 10rem; max-width: min(20rem, 100%) }

/* A week's number sorts as a number, but reads as a title. */
.by-week tr > :first-child { text-align: start }
.by-week th:first-child button { flex-direction: row; justify-content: start }
td a.row-link { font-weight: 600; color: var(--primary-text) }

.two-lines { display: grid; line-height: 1.35 }
.two-lines small:not(.warning) { color: var(--muted-foreground); font-weight: 400 }

.product-part { display: grid; gap: .75rem; border-top: 1px solid var(--border); padding-top: 1rem; overflow-wrap: anywhere }
.product-part > :is(h3, p) { margin: 0 }
.request-fields { display: grid; grid-template-columns: repeat(auto-fit, minmax(11rem, 1fr)); gap: .75rem }
.request .total { display: flex; justify-content: space-between; align-items: baseline }
.request output { font-size: 1.25rem; font-weight: 650; font-variant-numeric: tabular-nums }
.request :is(p, header) { max-width: none; margin: 0 }
.request .status { white-space: normal }

/* ## The window's edges
   --head and --foot are the heights that are taken at its top and its bottom. Messages stay between
   them, and so does a field or a refusal that's scrolled to. Up to 48rem wide it's a phone's, in
   which the look moves the links to a bottom bar. */
:root {
  --head: 3.75rem;  /* the look's top bar, which is 3.25rem, and a gap */
  --bottom-bar: 0rem;
  --save-bar: 5.5rem;  /* Save request at its tallest, beside three lines of mistakes */
  --foot: calc(var(--bottom-bar) + 1rem);
  scroll-padding-bottom: var(--foot);
}
:root:has(.request) { --foot: calc(var(--bottom-bar) + var(--save-bar)) }
@media (width <= 48rem) { :root { --bottom-bar: 3.5rem } }

/* ## Save request */
.request .save { display: flex; gap: 1rem; align-items: center; border-top: 1px solid var(--border); padding-block: .75rem; background: inherit }
.request .save button { flex: none }
/* A long list of mistakes mustn't grow over the field that's being mended. */
@media screen {
  .request .save small { display: -webkit-box; -webkit-box-orient: vertical; -webkit-line-clamp: 3; overflow: hidden; overflow-wrap: anywhere }
}
/* In a wide window it stays at the foot until its form ends, and then rises with that. */
@media screen and (width > 48rem) {
  .request .save { position: sticky; bottom: 0 }
}
/* On a phone it would rise in among the messages, so it never leaves the foot. */
@media screen and (width <= 48rem) {
  .request .save { position: fixed; bottom: var(--bottom-bar); inset-inline: 0; padding-inline: 1rem }
  main:has(.request) { margin-bottom: var(--save-bar) }
}

/* ## Messages
   Toasts go above the foot, and notices below the head, so that neither lands on the other. */
.toasts { --toasts-inset: auto 1rem var(--foot) auto; visibility: var(--toasts-visibility, inherit) }
/* "Saved" is out of date once a later save is refused, and could cover the refusal. This goes through
   a variable, since `:root:has(…) .toasts` has Chromium restyle all of a long plan at each change. */
:root:has(.form-error) { --toasts-visibility: hidden }

#notices {
  --room-for-a-toast: 4rem;
  --room-for-save: 12rem;  /* from the window's left edge to just past Save request */
  top: var(--head);
  bottom: auto;
  max-height: calc(100dvh - var(--head) - var(--foot) - var(--room-for-a-toast));
  overflow-y: auto;
}
/* Where Save request can rise beside the notices, they leave room for it. They're centered. */
@media (width > 48rem) { #notices { max-width: min(32rem, 100vw - 2 * var(--room-for-save)) } }
/* A notice would quote a long order with a line for each figure. */
#notices * { white-space: normal }

/* ## The other screens */
.notice { max-width: none; display: flex; gap: .75rem; align-items: center; overflow-wrap: anywhere }
.notice svg { flex: none }

.repeat p { flex: 1 1 100%; max-width: none; margin: 0; overflow-wrap: anywhere }

/* Fields side by side, and then their button, which starts below the line of their labels. */
.field-row { display: flex; flex-wrap: wrap; gap: 1rem; align-items: start }
.field-row > div { flex: 1 1 9rem }
.field-row > .wide-field { flex: 3 1 14rem }
.field-row > button { margin-top: calc(1lh + 6px) }

.plan, .announcement { max-width: none; grid-template-columns: minmax(0, 1fr) }
.plan > h2 { margin-top: .75rem }
.plan .field-row > div { max-width: 16rem }
.plan > p { max-width: none }
input.minimum { width: 6.5rem; text-align: end; font-variant-numeric: tabular-nums }
/* On a tablet, a row's two fields leave no room for its bar. */
@media (40rem < width < 62rem) {
  .plan :is(tr > :last-child, .bar-key) { display: none }
  .plan .sheet :is(th, td) + * { padding-inline-start: .25rem }
}
.verdict { max-width: none; display: flex; flex-wrap: wrap; gap: .25rem 1rem; color: var(--muted-foreground) }

/* A need's parts have the same colors in every bar and chart. */
:root { --minimum: light-dark(#17405e, #b5dcf7); --even-share: light-dark(#4a9ad0, #3f8fc4); --unmet: light-dark(#e0a040, #c98f35) }
.from-minimum { background: var(--minimum) }
.from-even-share { background: var(--even-share) }
.unmet { background: repeating-linear-gradient(135deg, var(--unmet) 0 2px, color-mix(in srgb, var(--unmet) 25%, transparent) 2px 5px) }
.need-bar, .bar-key { print-color-adjust: exact }
.need-bar { display: flex; height: .9rem; min-width: 8rem }
.sheet .bar-cell { width: 28% }
.bar-key { display: flex; flex-wrap: wrap; gap: .25rem 1.25rem; justify-content: end; margin: 0; padding: 0; list-style: none; font-size: .85em; color: var(--muted-foreground) }
.bar-key li { display: flex; gap: .4rem; align-items: center; margin: 0 }
.bar-key span, .parts dt span { width: .8rem; height: .8rem; border-radius: 2px; flex: none }

.buyer-week { align-items: start; --column-width: 20rem }
.buyer-week > .request { max-width: none }
.allotment .headline strong { font-size: 1.5rem; letter-spacing: -.02em }
.allotment .need-bar { border-radius: 4px; overflow: hidden }
.parts { display: grid; gap: .5rem; margin: 0 }
.parts div { display: flex; justify-content: space-between; gap: 1rem }
.parts dt { display: flex; gap: .5rem; align-items: center; color: inherit; font-weight: 400 }
.parts dd { margin: 0; font-weight: 600; font-variant-numeric: tabular-nums }

.welcome { display: grid; grid-template-columns: repeat(auto-fit, minmax(min(20rem, 100%), 1fr)); gap: 2rem 4rem; align-items: center; padding-block: 1.5rem }
.welcome h1 { font-size: clamp(2rem, 5vw, 3.25rem); line-height: 1.05; letter-spacing: -.03em }
.welcome h1 + p { font-size: 1.2rem }
.wordmark { display: flex; gap: .5rem; align-items: center; color: var(--primary-text); font-size: 1.25rem; font-weight: 700 }
