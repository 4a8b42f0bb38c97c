@import "stet/look";

@palette { color: #2fb8d6; gray: cool }

/* The page is a dispatcher's console, so it's always dark. */
:root {
  color-scheme: dark;
  --panel: #0e1726;
  --night: #0a111c;
  --sea: #0a1b2e;
  --water: #103050;

  /* Timely is cool and late is warm, so that the two differ without red against green. */
  --quick: #5eead4;
  --timely: #3a9bdc;
  --late: #fbbf24;
  --far: #fb5577;
}

body { background: var(--night) }

.console {
  --background: var(--night);
  --card: #142033;
  --popover: #142033;
  --muted: #1a2940;
  --border: #22324b;
  --muted-foreground: #9aabc3;

  display: grid;
  grid-template: auto minmax(0, 1fr) / minmax(0, 1fr);
  height: 100dvh;
  background: var(--night);
}

.quick { --band: var(--quick) }
.timely { --band: var(--timely) }
.late { --band: var(--late) }
.far { --band: var(--far) }

/* Each status of a crew, and each urgency of a call, has one color wherever it's shown. */
.ready { --tone: var(--quick) }
.moving, .returning { --tone: #93d4ff }
.responding, .treating, .transporting { --tone: #ff9a76 }
.waiting, .restocking { --tone: #a5b2c6 }
.resting { --tone: #c4a7ff }
.critical { --tone: #ff6b81 }
.urgent { --tone: #fdba74 }
.routine { --tone: #d5deeb }
