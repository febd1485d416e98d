@import "stet/look";

@palette { color: #9a4a22; gray: warm }

:root { --font-heading: "Iowan Old Style", Charter, "Bitstream Charter", Georgia, serif; --signed: light-dark(#1f7a6b, #3fb09d); --awaiting: light-dark(#93cfc2, #2a6a60); --needed: light-dark(#e5b04c, #d9a441) }

/* Each of these colors a piece of a share bar, and the swatch that explains it. */
.tone-held { --tone: light-dark(#4f6d8c, #7c9cbd) }
.tone-signed { --tone: var(--signed) }
.tone-awaiting { --tone: var(--awaiting) }
.tone-consenting { --tone: linear-gradient(90deg, var(--signed) 50%, var(--awaiting) 50%) }
.tone-needed { --tone: var(--needed) }
.tone-undecided { --tone: light-dark(#ddd3c4, #6b6156) }
.tone-opposed { --tone: light-dark(#8f3326, #c9604f) }
.tone-unlisted { --tone: repeating-linear-gradient(135deg, light-dark(#c9c1b6, #5b544c) 0 2px, transparent 2px 6px) }
.swatch { display: inline-block; width: .75em; height: .75em; margin-inline-end: .45em; border-radius: 3px; background: var(--tone); print-color-adjust: exact }

/* A long name is cut short, to leave room for the rest of the bar. */
.own-name { max-width: clamp(5rem, 100vw - 45rem, 26rem); overflow: hidden; text-overflow: ellipsis }

.doorway { max-width: 28rem; margin-inline: auto; padding: 12vh 1rem 2rem }
.short-form { max-width: 32rem }
.form-dialog { width: 36rem }
.pasted { min-height: 6rem; max-height: 10rem; white-space: pre }
.preview { max-height: 12rem; overflow-y: auto }
.form-dialog p, .lease-card p { margin-block: 0 }
.fields { display: grid; gap: 1rem; grid-template-columns: repeat(auto-fit, minmax(9rem, 1fr)); align-items: start }

.overview { display: flex; flex-wrap: wrap; align-items: start; gap: 1rem }
.outlook { flex: 2 1 34rem; min-width: 0; container-type: inline-size }
.outlook .stats { display: grid; gap: 1rem; grid-template-columns: repeat(auto-fit, minmax(9.25rem, 1fr)) }
.ask-next { flex: 1 1 19rem; min-width: 0; --gap: .5rem }
.ask-next p { margin-block: 0 }

/* Five figures share one row if they fit, and stay level when a label wraps. Otherwise they fill each row. */
.outlook .stats.five { display: flex; flex-wrap: wrap }
.outlook .five > div { flex: 1 1 9.25rem; min-width: 0 }
@container (min-width: 38rem) {
  .outlook .stats.five { display: grid; grid-template-columns: repeat(5, 1fr); row-gap: 0 }
  .outlook .five > div { display: grid; grid-row: span 3; grid-template-rows: subgrid }
}

/* The bar picks out the fewest who could meet the threshold, but they're undecided too. */
.outlook:has(.tone-needed) .swatch.tone-undecided { background: linear-gradient(90deg, var(--needed) 50%, var(--tone) 50%) }

.facts { display: grid; gap: .5rem 1.5rem; grid-template-columns: auto 1fr; align-items: baseline; overflow-wrap: anywhere }
.facts dt { color: var(--muted-foreground); font-weight: normal; overflow-wrap: normal }
.facts > * { margin: 0 }
.wording { font-family: var(--font-heading); font-size: 1.05rem; line-height: 1.6; white-space: pre-wrap; overflow-wrap: anywhere }
.terms-form { max-width: 46rem }
.terms-form textarea { min-height: 12rem }

.list small { white-space: normal; overflow-wrap: anywhere }
.interests small { margin-block-start: .4rem }
.interests small a { color: inherit }
.note { margin-block-start: .25rem; white-space: pre-wrap; overflow-wrap: anywhere }
.owner-name, .timeline b { font-weight: 500 }
.owner-name { color: inherit }
.owner-name:not(:hover) { text-decoration: none }
.two-lines { display: grid; justify-items: start; gap: .1rem }
.two-lines small, .ask-next small a, .two-lines small a { color: var(--muted-foreground) }

.share, .exact { font-variant-numeric: tabular-nums; overflow-wrap: anywhere }
.share b { font-weight: 600 }
td .share .muted { display: inline-block; min-width: 3.8rem }

.sign-in hgroup svg { width: 2.5rem; height: 2.5rem; color: var(--primary-text) }
.sign-in { width: 100%; max-width: 24rem; margin-inline: auto }
.signed-out { visibility: hidden }
.sign-in-again { width: 26rem; border: 0; background: none; box-shadow: none }
.sign-in-again[open] { display: grid; gap: 1rem }
.sign-in-again > .row { order: -1 }
.sign-in-again::backdrop { background: var(--background) }

.sheet { max-width: 46rem; margin-block-end: 1.5rem; padding: clamp(1rem, 5vw, 2.5rem) }
.sheet > * { margin-block: 0 }
.sheet h2 { font-family: var(--font-heading); font-size: 1.5rem }
.sheet .facts { grid-template-columns: 7rem 1fr }

@media print {
  .shell > header, .screen-only { display: none }
  .sheet { max-width: none; margin: 0; padding: 0; border: 0 }
  .sheet + .sheet { break-before: page }
}
