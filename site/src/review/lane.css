.lane { display: grid; grid-template-columns: var(--labels) minmax(0, 1fr) var(--figures); align-items: center; font-size: .74rem; line-height: 1rem; white-space: nowrap }
svg { width: 100%; height: var(--lane-height, .8rem); background: var(--card); shape-rendering: crispEdges }
.figure { color: var(--muted-foreground); font-variant-numeric: tabular-nums; text-align: end }
.label { overflow: hidden; text-overflow: ellipsis }
