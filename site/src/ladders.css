.ladders { display: grid; grid-template-columns: minmax(0, 1fr) var(--gutter) minmax(0, 1fr); row-gap: .6rem; padding-top: .75rem }
.key { grid-area: 3 / 1 / auto / -1; font-size: .85em; color: var(--muted-foreground) }
.basis-proven { grid-column: 1 }
.basis-promised { grid-column: 3 }
hgroup { grid-row: 1; align-content: start }
ol { grid-row: 2; display: grid; grid-auto-rows: 1fr; gap: 0; margin: 0; padding: 0; list-style: none }
li { display: grid; margin: 0; padding-block: 3px; break-inside: avoid }

a {
  display: grid;
  grid-template: "place title score" "place sum score" "place mark score" / 1.25rem minmax(0, 1fr) auto;
  column-gap: .6rem;
  align-content: center;
  align-items: center;
  padding: .4rem .7rem;
  border: 1px solid var(--border);
  border-radius: var(--radius);
  background: var(--card);
  color: inherit;
  line-height: 1.35;
  text-decoration: none;
}
.basis-promised a { border-style: dashed; background: none }
.ladders a.traced { border-color: var(--primary); background: color-mix(in srgb, var(--primary) 7%, var(--card)) }
a :global(.score) { grid-area: score }
.marks { grid-area: mark; display: flex; flex-wrap: wrap; gap: .25rem; margin-top: .15rem }
.marks :global(.badge) { white-space: normal }
.place { grid-area: place; color: var(--muted-foreground); font-variant-numeric: tabular-nums; text-align: center }
.title { grid-area: title; display: -webkit-box; -webkit-box-orient: vertical; -webkit-line-clamp: 3; overflow: hidden; overflow-wrap: anywhere; font-weight: 500 }
small { grid-area: sum; color: var(--muted-foreground) }

.lines { grid-area: 2 / 2; position: relative }
svg { position: absolute; width: 100%; height: 100% }
path { fill: none; stroke: color-mix(in srgb, var(--muted-foreground) 35%, transparent); stroke-width: 1.25px; vector-effect: non-scaling-stroke }
path.on-promise { stroke: var(--unproven); stroke-width: 2px; stroke-dasharray: 5 4 }
path.traced { stroke: var(--primary); stroke-width: 3px }

@media (width < 40rem) {
  a { --score-size: 1.75rem; grid-template: "title title title" 1fr "mark mark mark" "place sum score" / auto minmax(0, 1fr) auto; gap: .25rem .4rem; padding: .45rem .5rem; font-size: .85rem }
  .title { align-self: start }
  .place { font-weight: 650; color: inherit }
}
