.trouble { display: flex; flex-wrap: wrap; justify-content: center; gap: .4rem; padding: .6rem .75rem 0 }
button.on { border-color: var(--late); background: #3d3010; color: #ffe29a; opacity: 1 }
