/* The planner, whose views are in src/planner. */
form:has(> .planner) { max-width: none }
.planner { display: grid; gap: 1rem 1.5rem; align-items: start; grid-template-columns: minmax(0, 1fr) }
@media (min-width: 64rem) {
  .planner { grid-template: auto 1fr / 23rem minmax(0, 1fr) }
  .planner .choices { grid-area: 1 / 2 / span 2 }
}
.pair { display: grid; grid-template-columns: repeat(2, minmax(0, 1fr)); gap: .75rem }
.unit-and-days { grid-template-columns: minmax(0, 1fr) 5rem; align-items: start }
.job-fields textarea { min-height: 2.5rem }

.suggestions { display: grid; grid-template-columns: repeat(auto-fit, minmax(13rem, 1fr)); gap: .75rem }
.suggestion {
  display: grid; align-content: start; justify-content: start; gap: .15rem; padding: .8rem 1rem; text-align: start; overflow-wrap: anywhere;
  background: var(--card); border: 1px solid var(--border); border-radius: var(--radius);
}
.suggestion:hover { border-color: var(--ring) }
.suggestion[aria-pressed=true] { border-color: var(--ring); box-shadow: 0 0 0 1px var(--ring); background: var(--selected) }
.suggestion strong { font-size: 1.125rem }
.suggestion small:not(.warning) { color: var(--muted-foreground) }

.months { display: grid; grid-template-columns: repeat(auto-fit, minmax(min(19rem, 100%), 1fr)); gap: 1rem 1.5rem; max-height: 38rem; overflow-y: auto }
.month-grid { max-width: 32rem; display: grid; grid-template-columns: repeat(7, minmax(0, 1fr)); gap: 2px; align-content: start }
.month-grid h3 { grid-column: 1 / -1; font-size: .875rem }
.month-grid > small { text-align: center; font-size: .6875rem; color: var(--muted-foreground) }
button.price { display: grid; place-content: center; gap: 0; height: 2.6rem; text-align: center; line-height: 1.15; border-radius: 5px }
button.price span { font-size: .8125rem; font-weight: 600 }
button.price small { font-size: .6875rem; color: inherit }
button.price.too-low small { font-size: .625rem; line-height: 1; white-space: normal }
button.price:enabled:hover { filter: brightness(.94) }
.price.outside span { font-weight: 400 }
.price.no-cost { color: #fff; background: #177a45 }
.price.reduced { background: light-dark(#c4ebd1, #1d4630) }
.price.full { background: var(--secondary) }
.price.too-low { color: var(--destructive); background: var(--destructive-soft) }
.price.chosen { opacity: 1; box-shadow: inset 0 0 0 2px var(--foreground) }
