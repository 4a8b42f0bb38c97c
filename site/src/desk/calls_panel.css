.open-call { display: flex; gap: .4rem; margin-bottom: .35rem; padding-left: .55rem; border-left: 3px solid var(--tone) }
.open-call b { color: var(--tone) }
.open-call small.diverted { color: var(--late) }
time { font-variant-numeric: tabular-nums }
