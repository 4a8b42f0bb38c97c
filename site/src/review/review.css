.review { display: grid; grid-template: minmax(0, 1fr) / minmax(0, 3fr) minmax(0, 2fr); height: 100% }
.report { display: grid; grid-template-columns: minmax(0, 1fr); align-content: start; gap: .75rem; padding: 1rem 1.25rem 2rem; overflow-y: auto; font-size: .85rem; scrollbar-width: thin }
header { display: flex; flex-wrap: wrap; align-items: center; gap: .5rem }
h2 { flex: 1; margin: 0; font-size: 1.25rem; white-space: nowrap }
.report :global(h3) { margin: 0 0 .4rem; font-size: .95rem }
.empty { max-width: 32rem; margin: 4rem auto }
.part { padding-top: .75rem }

@media (max-width: 1050px) {
  .review { display: block; height: auto }
  .report { padding: 1rem .75rem }
  h2 { flex-basis: 12rem }
}

@media (max-width: 640px) {
  .report :global([role=tablist]) { gap: .6rem; font-size: .8rem }
}
