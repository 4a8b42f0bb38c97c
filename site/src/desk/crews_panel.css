.panel { outline: none }

/* Every row keeps room for its break's menu, so that nothing moves when that appears. */
li { display: grid; grid-template-columns: minmax(0, 1fr) 1.9rem; align-items: center }
li > :global([aria-haspopup]) { width: 100%; color: #c4a7ff }

.crew { display: grid; grid-template-columns: auto 1fr auto; align-items: center; align-content: center; gap: 0; width: 100%; padding: .2rem .25rem .2rem .4rem; border-radius: 6px }
.crew:disabled { opacity: 1; cursor: default }
.crew:enabled:hover, .crew[aria-pressed=true] { background: var(--accent) }
.crew b { color: var(--tone) }
.disc { grid-row: span 2; margin-right: .6rem }
.lines { display: contents }
.lines b { white-space: nowrap }
.lines small { grid-area: 2 / 2 / auto / -1 }
.due { grid-area: 1 / 3; margin-left: .25rem; line-height: 1.25; text-align: end; color: #c4a7ff; font-size: .7rem }
.due em { color: var(--late); font-style: normal; font-weight: 600 }
.cost { color: #c4a7ff }
