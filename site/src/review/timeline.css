.timeline { --labels: 7.2rem; --figures: 3.6rem; position: relative }
.timeline :global(header) { display: flex; flex-wrap: wrap; align-items: baseline; justify-content: space-between; column-gap: 1rem; margin-top: 1rem }
.timeline :global(header:first-child) { margin-top: 0 }
.timeline :global(header p) { display: flex; flex-wrap: wrap; gap: 0 .9rem; margin: 0 0 .4rem; color: var(--muted-foreground); font-size: .76rem }
.timeline :global(.key)::before { display: inline-block; width: .9rem; margin-right: .3rem; content: ""; vertical-align: middle }

.as_worked { --tone: var(--quick) }
.no_moves { --tone: #f59e6b }
.top_proposal { --tone: #7f8fd8 }
.key::before { border-top: 2px solid var(--tone) }

.chart { display: grid; grid-template-columns: var(--labels) minmax(0, 1fr) var(--figures); margin-top: .3rem; color: var(--muted-foreground); font-size: .72rem }
.scale { display: flex; flex-direction: column; justify-content: space-between; margin: -.5em .5rem -.5em 0; line-height: 1; text-align: end }
.chart svg { width: 100%; height: 8rem; overflow: visible }
.chart path { fill: none; vector-effect: non-scaling-stroke }
.chart .area { fill: var(--quick); opacity: .1 }
.rule { stroke: var(--border) }
.curve { stroke: var(--tone); stroke-width: 1; stroke-linejoin: round }
.curve.as_worked { stroke-width: 2 }
.ticks { position: relative; grid-area: 2 / 2; height: 1.6rem }
.ticks span { position: absolute; top: .2rem; translate: -50% }

.trouble { fill: var(--late) }
.exposed { fill: var(--far) }

.scrubber { position: absolute; inset: 1.8rem var(--figures) 0 var(--labels); cursor: col-resize; touch-action: pan-y; user-select: none }
.cursor { position: absolute; inset-block: 0; border-left: 1px solid #ffffffb0 }

@media (max-width: 640px) {
  .timeline { --labels: 5.6rem; --figures: 3.2rem }
  .ticks span:nth-child(even) { display: none }
}
