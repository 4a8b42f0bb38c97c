@import "stet/look";

@palette { color: #2fb8d6; gray: cool }

/* The page is a dispatcher's console, so it's always dark. */
:root {
  color-scheme: dark;
  --night: #0a111c;
  --sea: #0a1b2e;
  --water: #103050;

  /* Timely is cool and late is warm, so that the two differ without red against green. */
  --quick: #5eead4;
  --timely: #3a9bdc;
  --late: #fbbf24;
  --far: #fb5577;
}

body { background: var(--night) }

.quick { --band: var(--quick) }
.timely { --band: var(--timely) }
.late { --band: var(--late) }
.far { --band: var(--far) }
