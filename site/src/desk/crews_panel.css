.crew { position: relative; display: flex; align-items: center; gap: .6rem; width: 100%; padding: .2rem .4rem; border-radius: 6px }
.crew:disabled { opacity: 1; cursor: default }
.crew:enabled:hover, .crew[aria-pressed=true] { background: var(--accent) }
.crew b { color: var(--tone) }
.due { position: absolute; top: .25rem; right: .3rem; color: #c4a7ff; font-size: .7rem }
