.radio { min-height: 4rem; padding: .3rem 1rem; overflow: hidden; border-top: 1px solid var(--border); background: var(--panel); font-size: .8rem; line-height: 1.1rem }
li { overflow: hidden; text-overflow: ellipsis; white-space: nowrap }
li + li, time { color: var(--muted-foreground) }
time { margin-right: .4rem; font-variant-numeric: tabular-nums }
li.briefing { color: #ffe29a; white-space: normal }
