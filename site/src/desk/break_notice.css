.notice { display: grid; gap: .25rem; padding: .5rem .6rem; border: 1px solid #5b4a8a; border-radius: 8px; background: #1d1a36 }
b { display: flex; align-items: center; gap: .4rem; color: #c4a7ff }
p { color: var(--muted-foreground); font-size: .76rem; line-height: 1.3 }
footer { display: flex; justify-content: end; gap: .4rem; margin: 0 }
button { border-color: transparent; background: #3a2f63; color: #e6dbff; font-weight: 600 }
