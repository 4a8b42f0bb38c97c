.note { display: block; min-width: 6rem; color: var(--late); font-size: .78rem; white-space: normal }
