.replay { display: grid; grid-template: auto minmax(0, 1fr) auto / minmax(0, 1fr); border-left: 1px solid var(--border); background: var(--panel) }
label { display: flex; align-items: center; gap: 1rem; padding: .6rem .9rem; color: var(--muted-foreground); white-space: nowrap }
time { color: var(--foreground); font-size: 1.15rem; font-weight: 700; font-variant-numeric: tabular-nums }

/* There's always room for the seconds, so the slider doesn't shift under the pointer as they go. */
time { display: inline-block; min-width: 7.5ch }
input { flex: 1; min-width: 0 }

@media (max-width: 1050px) {
  .replay { grid-template-rows: auto min(88vw, 62dvh) auto; border-left: 0 }
}
