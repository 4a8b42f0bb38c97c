.help { width: min(38rem, 94vw); max-width: none; font-size: .9rem }
ul { display: grid; gap: .4rem; padding-left: 1.1rem; color: var(--muted-foreground) }
li { margin: 0 }
b { color: var(--foreground) }
h2 { outline: none }
