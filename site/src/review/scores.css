.scores :global(tbody tr:first-child td) { color: var(--quick); font-size: 1.05rem; font-weight: 700 }
