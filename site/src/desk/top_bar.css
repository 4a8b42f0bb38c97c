.top {
  position: sticky;
  top: 0;
  z-index: 5;
  display: flex;
  flex-wrap: wrap;
  align-items: center;
  gap: .5rem 1rem;
  padding: .5rem 1rem;
  border-bottom: 1px solid var(--border);
  background: var(--panel);
}

.brand { display: flex; align-items: center; gap: .7rem; margin-right: .75rem }
.brand > :global(svg) { width: 1.8rem; height: 1.8rem; background: var(--quick); color: var(--night) }
h1 { font-size: 1rem; line-height: 1.2 }
hgroup p { margin: 0; font-size: .78rem; font-weight: 400 }

.clock-controls { margin-left: auto }
.clock { font-size: 1.7rem; font-weight: 700; font-variant-numeric: tabular-nums }
.run { min-width: 6rem }
.elapsed { position: absolute; inset: auto auto -1px 0; height: 2px; background: var(--quick) }

@media (max-width: 860px) {
  .top { gap: .25rem .6rem; padding: .4rem .75rem }
  .brand { flex: 1 0 calc(100% - 3.5rem); margin: 0 }
  .clock-controls, .top > :global([role=tablist]) { order: 1 }
}

@media (max-width: 640px) {
  .top { position: sticky; top: -2.75rem; font-size: .8rem }
  .top > :global([role=tablist]) { gap: .6rem }
  .clock-controls { flex-wrap: nowrap; gap: .3rem }
  .clock { font-size: 1.1rem }
  .run { min-width: 0; padding-inline: .55rem }
  .run span { position: absolute; clip-path: inset(50%) }
  .segmented button { padding-inline: .3rem; font-size: .75rem }
}
