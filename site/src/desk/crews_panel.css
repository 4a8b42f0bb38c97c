.crew { position: relative; display: flex; align-items: center; gap: .6rem; padding: .2rem .4rem }
.crew b { color: var(--tone) }
.due { position: absolute; top: .25rem; right: .3rem; color: #c4a7ff; font-size: .7rem }
