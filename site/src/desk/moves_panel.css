.panel { outline: none }
h2 label { display: flex; align-items: center; gap: .45rem; color: var(--muted-foreground); font-size: .76rem; font-weight: 400 }
.panel h2 { align-items: center }

.prompt { display: flex; align-items: center; justify-content: space-between; height: 1.9rem; color: var(--muted-foreground) }
.prompt.asking { color: var(--late); font-weight: 600 }

.move { display: grid; gap: .25rem; padding: .5rem .6rem; border: 1px solid var(--border); border-radius: 8px; background: var(--card) }
.move.shown { border-color: var(--quick) }
.move header { display: flex; align-items: center; justify-content: space-between; margin: 0 }
.move button { border-color: transparent; background: #1f4a52; color: #b5fff1; font-weight: 600 }
.move.shown button { background: var(--quick); color: var(--night) }
.gain { color: var(--quick); font-size: .95rem }

.leg { display: flex; align-items: center; gap: .45rem }
.leg .disc { width: 1.25rem; height: 1.25rem; font-size: .75rem }
.way { flex: 1 }
time { color: var(--muted-foreground) }

.outcome, .effect, .relay, .cost { font-size: .76rem; line-height: 1.3 }
.outcome, .effect { color: var(--muted-foreground) }

/* These are the colors in which the map shows them. */
.effect span { display: block }
.effect span::before { display: inline-block; width: .6rem; height: .6rem; margin-right: .3rem; content: "" }
.gains::before { background: #1f8079 }
.losses::before { background: #806a2a }

.relay { color: #93d4ff }
.cost { color: #c4a7ff }
