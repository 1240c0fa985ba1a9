/* The timeline, whose views are in src/timeline. */
:root {
  --water: light-dark(#1585bd, #55b8ea);
  --lost: light-dark(#e4e8ed, #303944);
  --broken: light-dark(#f3c4dc, #6b2f4d);
  --shade: light-dark(#b9c4dc, #46547c);
  --added: light-dark(#f3b65c, #b97f26);
  --short: light-dark(#dc4444, #f06a6a);
}

.timeline { --label-width: 7.5rem; overflow-x: auto; font-size: .8125rem }
.lanes { position: relative }
.lanes:has(.unit-lane) { min-width: 50rem }
.lane { display: grid; grid-template-columns: var(--label-width) 1fr }
.lane-label {
  position: sticky; left: 0; z-index: 3; align-content: center; padding-right: .6rem;
  overflow-x: clip; text-overflow: ellipsis; white-space: nowrap;
  color: var(--muted-foreground); background: var(--card);
}
.track { position: relative }
.stretch { position: absolute; top: 0; bottom: 0; white-space: nowrap }
.overlay { position: absolute; inset: 1.35rem 0 0 var(--label-width); pointer-events: none }
.marked { border: 1px solid color-mix(in srgb, var(--foreground) 45%, transparent); border-radius: 4px }

.calendar { height: 2.75rem }
.month { bottom: auto; padding-left: .35rem; overflow: hidden; text-overflow: ellipsis; font-weight: 600; border-left: 1px solid var(--border) }
.date { top: 1.5rem; display: flex; justify-content: center; font-size: .6875rem; color: var(--muted-foreground) }
.date.monday { font-weight: 700; color: var(--foreground) }
.date.today { font-weight: 700; color: var(--primary-text); text-decoration: underline 2px }

@media (max-width: 48rem) {
  .timeline { --label-width: 6rem }
  .lanes:not(:has(.unit-lane)) .date:not(.monday) { display: none }
}

.chart { height: 12rem }
.chart .lane-label { border-block: .6rem solid transparent }
.chart .track { margin-block: .6rem }
.tick { position: absolute; right: .6rem; translate: 0 -50%; font-size: .75rem; font-variant-numeric: tabular-nums }
.chart svg { position: absolute; width: 100%; height: 100%; overflow: visible }
.chart path { fill: none; vector-effect: non-scaling-stroke }
.chart rect { shape-rendering: crispEdges }
.chart .gridline { stroke: var(--border) }
.chart .water { fill: var(--water); opacity: .16 }
.chart .broken { fill: var(--broken) }
.chart .lost { fill: var(--lost) }
.chart .added { fill: var(--added) }
.chart .short { fill: var(--short) }
.chart .output-line { stroke: var(--water); stroke-width: 2.5 }
.chart .demand-line { stroke: var(--foreground); stroke-width: 1.5; stroke-dasharray: 4 3 }
.days { position: absolute; inset: 0; display: flex }
.days button { flex: 1; min-width: 0; height: 100%; border-radius: 0 }
.days button:hover { background: color-mix(in srgb, var(--foreground) 7%, transparent) }

/* Tied stages stack up in a narrow run. One that has no room for a letter has only its color and tooltip. */
.limits { height: 2.1rem }
.limit {
  container-type: inline-size; display: flex; flex-wrap: wrap; place-content: center; column-gap: .3em;
  font-size: .6875rem; line-height: 1; color: var(--stage); background: color-mix(in srgb, var(--stage) 10%, var(--card));
  border-inline: 1px solid var(--card); border-radius: 5px;
}
.limit.held-down { font-weight: 600; color: var(--card); background: var(--stage) }
@container (width < 4px) { .limit abbr { visibility: hidden } }

.stage-name { position: sticky; left: 0; width: fit-content; margin: .7rem 0 .2rem; font-size: inherit; font-weight: 600; color: var(--stage) }
/* A long name wraps, which makes its lane taller. The bars stay in the middle. */
.unit-lane .lane-label { padding-block: .15rem; line-height: 1.15; white-space: normal; overflow-wrap: anywhere }
.unit-lane { min-height: calc(var(--rows) * 1.5rem + 1px); border-top: 1px solid color-mix(in srgb, var(--border) 60%, transparent) }
.bar, .bar-title { top: calc(50% + (var(--row) - var(--rows) / 2) * 1.5rem + 2px); bottom: auto; z-index: 2; height: calc(1.5rem - 4px) }
.bar a {
  display: block; height: 100%; align-content: center; padding-inline: .3rem; overflow: hidden; text-overflow: ellipsis;
  font-size: .6875rem; font-weight: 600; line-height: 1; text-decoration: none;
  color: var(--card); background: var(--stage); border: 1.5px solid var(--stage); border-radius: 5px;
}
.bar.requested a { color: var(--stage); background: var(--card); border-style: dashed }
.bar.breakdown a, .legend .breakdown {
  background: repeating-linear-gradient(45deg, var(--stage) 0 4px, color-mix(in srgb, var(--stage) 70%, var(--foreground)) 4px 8px);
  border: 1.5px solid var(--foreground); border-radius: 0;
}
.bar.breakdown a { display: flex; align-items: center; gap: .25rem; padding-inline: 1px }
.bar.breakdown svg { flex: none; width: .75rem; height: .75rem }
.bar.breakdown span { overflow: hidden; text-overflow: ellipsis; line-height: 1.3 }
.bar-title { align-content: center; padding-left: .3rem; overflow: hidden; text-overflow: ellipsis; font-size: .75rem; pointer-events: none }
.shadow, .legend .free { background: var(--shade) }
.shadow.partial, .legend .partial { background: repeating-linear-gradient(135deg, var(--shade) 0 2px, transparent 2px 6px) }
.shadow > * { display: block; height: 100% }
.shadow a:hover { outline: 2px solid var(--stage); outline-offset: -2px }

.legend { display: flex; flex-wrap: wrap; gap: .3rem 1.1rem; margin: 0; padding: 0; font-size: .75rem; color: var(--muted-foreground) }
.legend li { display: flex; align-items: center; gap: .4rem; margin: 0 }
.legend i { width: 1rem; height: .7rem; border-radius: 2px }
.legend b { width: 1rem; text-align: center; color: var(--card); background: var(--stage); border-radius: 3px }
.legend .output { height: 0; border-top: 3px solid var(--water) }
.legend .demand { height: 0; border-top: 2px dashed var(--foreground); border-radius: 0 }
.legend .broken { background: var(--broken) }
.legend .lost { background: var(--lost) }
.legend .added { background: var(--added) }
.legend .short { background: var(--short) }
.legend .request { border: 1.5px dashed var(--muted-foreground) }
