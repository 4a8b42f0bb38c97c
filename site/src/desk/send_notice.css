.offer { display: grid; grid-template-columns: auto 1fr auto; align-items: center; gap: .5rem; padding: .5rem .6rem; border: 1px solid #8a5440; border-radius: 8px; background: #2b1c1c; color: #ffb89e }
b { line-height: 1.3 }
button { border-color: transparent; background: #633829; color: #ffe4d9; font-weight: 600 }
p { grid-column: 2 / -1; font-size: .76rem; line-height: 1.3 }
