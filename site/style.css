@import "stet/look";
@import "./planner.css";
@import "./timeline.css";

/* The build works out the page's colors from this one, the blue of the Gulf. */
@palette { color: #0b6f9e; gray: cool }

/* Each stage keeps one color everywhere. An element takes it by having the stage's name as a class. */
.intake { --stage: light-dark(#0f857a, #3cc4b4) }
.filtering { --stage: light-dark(#a96508, #e8a94a) }
.salt_removal { --stage: light-dark(#7453c9, #ab94f0) }

/* A breakdown has a color that no stage has. */
.breakdown { --stage: light-dark(#b3175f, #f57ab4) }

.shell > main { max-width: 96rem }
@media (min-width: 48rem) { .shell > header { padding-inline: max(2.5rem, 50% - 45.5rem) } }
@media (min-width: 48rem) and (max-width: 66rem) { .shell > header nav svg, .account .wide-only { display: none } }
.account { height: auto; text-align: start; line-height: 1.2 }
.account small { display: block; color: var(--muted-foreground); font-weight: 400 }
.columns { align-items: start }
.with-aside { display: flex; flex-wrap: wrap; gap: 1.5rem; align-items: start }
.with-aside > :first-child { flex: 999 1 36rem; min-width: 0 }
.with-aside > :nth-child(2) { flex: 1 1 20rem; min-width: 0 }
.unit-field { grid-template-columns: minmax(0, 1fr) }
.unit-field > * { grid-area: 2 / 1 }
.unit-field select { height: 100%; min-height: 2rem; color: transparent }
.unit-field option { color: var(--foreground) }
.chosen-unit { align-self: center; padding: .3rem 2rem .3rem .7rem; font-weight: 400; overflow-wrap: anywhere; pointer-events: none }
/* High contrast makes the select's own text visible again, so the name has to cover it. */
@media (forced-colors: active) { .chosen-unit { margin: 2px 1.75rem 2px 2px; padding-right: 0; background: Field } }
.short-form { max-width: 26rem }
.stage-card { border-top: 3px solid var(--stage) }
.badge.stage { color: var(--stage); background: color-mix(in srgb, var(--stage) 12%, transparent) }
nav .badge { color: var(--warning); background: var(--warning-soft); font-weight: 600 }
.people li { align-items: center; gap: .75rem }
@media (max-width: 48rem) { .stats dt + dd { font-size: 1.375rem } }
.toolbar h2 { margin: 0 }
.paging { --gap: 0 }
.empty .row { justify-content: center; margin-block: 1rem }

.cost { display: flex; flex-wrap: wrap; align-items: baseline; gap: .2rem .9rem }
.cost strong { font-size: 1.25rem; letter-spacing: -.01em }
.risk { overflow-wrap: anywhere }
.better { display: flex; flex-wrap: wrap; align-items: center; justify-content: space-between; gap: .5rem }
.related { display: grid; gap: .5rem }
.related h3 { font-size: .8125rem; color: var(--muted-foreground) }
.columns:not(:has(*)) { display: none }
.job-link { padding-left: .6rem; border-left: 3px solid var(--stage); overflow-wrap: anywhere }
.job-link a { font-weight: 600; color: inherit; text-decoration: none }
.job-link a:hover { text-decoration: underline }
.job-link small { display: block; color: var(--muted-foreground) }
.request-card { display: grid; gap: 1rem 2rem; align-items: start }
@media (min-width: 60rem) { .request-card { grid-template-columns: 18rem minmax(0, 1fr) auto } }
.request-card .stack { --gap: .6rem }
.ready-list { width: 36rem }
.ready-list :is(p, .list), .report p { margin: 0 }
.ready-list .list { max-height: 45dvh; overflow-y: auto }
.ready-list .number { white-space: nowrap }
.together { text-align: end }
.report { display: grid; gap: .6rem }
.report .row { flex-wrap: nowrap }
.left-out { display: grid; gap: .25rem 2rem }
@media (min-width: 60rem) { .left-out { grid-template-columns: 18rem minmax(0, 1fr) } }
.job-link strong { font-weight: 600 }
.short-days { display: grid; gap: .6rem }
/* A red badge's usual tint is the warning's own. */
.short-days .badge.danger { color: var(--destructive-foreground); background: var(--destructive-fill); font-weight: 600 }
.advice { margin-top: .25rem; padding-left: calc(.6rem + 3px); font-size: .8125rem; color: var(--primary-text) }
.facts { margin: 0; align-items: baseline; display: grid; grid-template-columns: auto 1fr; gap: .4rem 1rem }
.facts dt { color: var(--muted-foreground); font-weight: 400 }
.facts dd { margin: 0; text-align: end }
.note { display: block; white-space: pre-line; overflow-wrap: anywhere }
.history { display: grid; gap: .75rem; padding: 0; list-style: none; margin: 0 }
.history p, .request-card .columns { margin: 0 }

.stage-meter { display: grid; gap: .3rem }
.meter { height: .5rem; border-radius: .25rem; background: var(--secondary) }
.meter > div { height: 100%; border-radius: inherit; background: var(--stage); transition: width .15s }

main.narrow { padding-top: 10vh }
.sign-in { width: 100%; max-width: 26rem; margin-inline: auto }
.sign-in .logo { width: 2.5rem; height: 2.5rem; color: var(--primary-text) }
.signed-out { visibility: hidden }
.sign-in-again { width: 26rem; border: 0; background: none; box-shadow: none }
.sign-in-again[open] { display: grid; gap: 1rem }
.sign-in-again > .row { order: -1 }
.sign-in-again::backdrop { background: var(--background) }
