.headline { display: flex; align-items: center; gap: .75rem; color: var(--muted-foreground); line-height: 1.25 }
.covered { min-width: 7.2rem; color: var(--foreground); font-size: 2.4rem; font-variant-numeric: tabular-nums; line-height: 1 }

.meter { height: 6px; overflow: hidden; border-radius: 3px; background: var(--far) }
.meter div { height: 100%; border-right: 2px solid var(--panel); box-sizing: content-box; background: var(--quick); transition: width .3s }

/* The height is fixed so that the buttons below don't move as gaps open and close. */
.exposed { height: 6.1rem; overflow-y: auto; color: var(--muted-foreground) }
.exposed b { color: var(--foreground) }
.exposures { display: flex; flex-wrap: wrap; gap: .25rem; margin: .3rem 0 0; padding: 0; list-style: none }
.exposures li { margin: 0; padding: 0 .45rem; border-radius: 4px; background: #3a1626; color: #ffc2cd; font-size: .76rem; line-height: 1.3rem }

@media (max-width: 640px) {
  .covered { min-width: 5.4rem; font-size: 1.8rem }
  .exposed { height: 3.3rem }
  .exposures { flex-wrap: nowrap; white-space: nowrap }
}
