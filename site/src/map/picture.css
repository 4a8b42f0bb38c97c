.map {
  display: grid;
  grid-template: minmax(0, 1fr) auto / minmax(0, 1fr);
  min-height: 0;
  container-type: inline-size;
  margin: 0;
  background: var(--sea);
  user-select: none;
}

.map :global(.zoomable-frame) { border-radius: 0; background: none }
svg { width: 100%; height: 100% }

figcaption {
  display: flex;
  flex-wrap: wrap;
  justify-content: center;
  gap: .25rem .85rem;
  margin: 0;
  padding: 0 .75rem .45rem;
  color: var(--muted-foreground);
  font-size: .75rem;
}

figcaption > span { display: flex; align-items: center; gap: .35rem }
.swatch { min-width: 2.3rem; border-bottom: 3px solid var(--band); color: var(--foreground); text-align: center }
i { width: .8rem; height: .8rem }
.hatched { background: repeating-linear-gradient(135deg, #fb557790 0 1px, #fb557730 1px 4px) }
.dot { width: 4px; height: 4px; background: #8394ad }
.crew { border: 2px solid var(--muted-foreground); border-radius: 50% }
.crew.free { border: 0; background: var(--quick) }
.post { width: .5rem; height: .5rem; border: 1.5px solid #e8eef7; rotate: 45deg }
