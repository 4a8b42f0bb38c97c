.desk { display: grid; grid-template: minmax(0, 1fr) / 18.5rem minmax(0, 1fr) 20.5rem; height: 100% }
.stage { display: grid; grid-template: auto minmax(0, 1fr) auto / minmax(0, 1fr); background: var(--sea) }
aside { overflow-y: auto; background: var(--panel); scrollbar-width: thin }
.roster { border-right: 1px solid var(--border) }
.advice { border-left: 1px solid var(--border) }
.stage :global(.ambulance.free) { cursor: pointer }

/* On a tablet or a phone the page scrolls, with the map first and the proposals under it. */
@media (max-width: 1050px) {
  .desk { grid-template: "stage stage" auto "advice roster" auto / minmax(0, 3fr) minmax(18.5rem, 2fr); height: auto }
  .stage { grid-area: stage; grid-template-rows: auto min(88vw, 50dvh) auto; border-bottom: 1px solid var(--border) }
  .advice { grid-area: advice; border-left: 0 }
  .roster { grid-area: roster; border-right: 0 }
}

@media (max-width: 640px) {
  .desk { grid-template: "stage" auto "advice" auto "roster" auto / minmax(0, 1fr) }
  .roster { border-top: 1px solid var(--border) }
}

/* The labels of the posts need the room while one is being picked. */
.stage:has(:global(.choice)) :global(.name) { opacity: .15 }
