.desk { display: grid; grid-template: minmax(0, 1fr) / 15.5rem minmax(0, 1fr) 20.5rem; height: 100% }
.stage { display: grid; grid-template: auto minmax(0, 1fr) auto / minmax(0, 1fr); background: var(--sea) }
aside { overflow-y: auto; background: var(--panel); scrollbar-width: thin }
.roster { border-right: 1px solid var(--border) }
.advice { border-left: 1px solid var(--border) }
.stage :global(.ambulance.free) { cursor: pointer }
