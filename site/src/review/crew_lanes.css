.tall { --lane-height: 1.25rem; margin-bottom: 3px }
.duty { fill: var(--tone) }
rect.missed { fill: none; stroke: #fff; stroke-width: 2; vector-effect: non-scaling-stroke }
.key::before { height: .55rem; background: var(--tone) }
.key.missed::before { height: .7rem; border: 2px solid #fff; background: none }
