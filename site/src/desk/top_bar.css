.top {
  position: sticky;
  top: 0;
  z-index: 5;
  display: flex;
  flex-wrap: wrap;
  align-items: center;
  gap: .5rem 1rem;
  padding: .5rem 1rem;
  border-bottom: 1px solid var(--border);
  background: var(--panel);
}

.brand { display: flex; align-items: center; gap: .7rem; margin-right: .75rem }
.brand > :global(svg) { width: 1.8rem; height: 1.8rem; background: var(--quick); color: var(--night) }
h1 { font-size: 1rem; line-height: 1.2 }
hgroup p { margin: 0; font-size: .78rem; font-weight: 400 }

.clock-controls { margin-left: auto }
.clock { font-size: 1.7rem; font-weight: 700; font-variant-numeric: tabular-nums }
.run { min-width: 6rem }
.elapsed { position: absolute; inset: auto auto -1px 0; height: 2px; background: var(--quick) }
