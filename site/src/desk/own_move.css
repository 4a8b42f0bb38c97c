.instructions { display: flex; align-items: center; justify-content: center; gap: .75rem; padding: .6rem .75rem 0 }
.instructions p { margin: 0; color: var(--late); font-size: .85rem; font-weight: 600 }

.picked { fill: none; stroke: #fff; stroke-width: 3; pointer-events: none }

.choice { --tone: #b9c5d8; outline: none; cursor: pointer }
.choice.better { --tone: var(--quick) }
.choice circle { fill: transparent; stroke: var(--tone); stroke-width: 2 }
.choice rect { fill: var(--night); stroke: var(--tone) }
.choice text { fill: var(--tone); font-size: 12px; text-anchor: middle }
.choice .change { font-size: 15px; font-weight: 700 }
.choice:is(:hover, :focus-visible) rect { fill: var(--tone) }
.choice:is(:hover, :focus-visible) text { fill: var(--night) }
.choice text.cost { fill: #c4a7ff; paint-order: stroke; stroke: var(--night); stroke-width: 4 }

@container (max-width: 560px) {
  .choice > * { scale: 1.3 }
}
