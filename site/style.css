@import "stet/look";

@palette { color: #2fb8d6; gray: cool }

/* The page is a dispatcher's console, so it's always dark. */
:root {
  color-scheme: dark;
  --panel: #0e1726;
  --night: #0a111c;
  --sea: #071525;
  --water: #103050;

  /* Timely is cool and late is warm, so that the two differ without red against green. */
  --quick: #5eead4;
  --timely: #3a9bdc;
  --late: #fbbf24;
  --far: #fb5577;
}

body { background: var(--night) }

/* These tint the look's dark grays blue. The light values are only used on paper. */
:root, .console {
  --background: light-dark(#fff, #0a111c);
  --card: light-dark(#fff, #142033);
  --popover: light-dark(#fff, #142033);
  --muted: light-dark(#f1f4f8, #1a2940);
  --secondary: light-dark(#f1f4f8, #1d2d46);
  --accent: light-dark(#e8edf4, #1f304a);
  --border: light-dark(#d8dfe9, #22324b);
  --muted-foreground: light-dark(#4b5a70, #9aabc3);
}

.console {
  display: grid;
  grid-template: auto minmax(0, 1fr) / minmax(0, 1fr);
  height: 100dvh;
  background: var(--night);
}

.console .screen { height: 100%; padding: 0 }

.quick { --band: var(--quick) }
.timely { --band: var(--timely) }
.late { --band: var(--late) }
.far { --band: var(--far) }

/* Each status of a crew, and each urgency of a call, has one color wherever it's shown. */
.ready { --tone: var(--quick) }
.moving, .returning { --tone: #93d4ff }
.responding, .treating, .transporting { --tone: #ff9a76 }
.waiting, .restocking { --tone: #a5b2c6 }
.resting { --tone: #c4a7ff }
.critical { --tone: #ff6b81 }
.urgent { --tone: #fdba74 }
.routine { --tone: #d5deeb }

/* These are shared by the panels. */
.panel { display: grid; align-content: start; gap: .5rem; padding: .75rem; font-size: .85rem }
.panel + .panel { border-top: 1px solid var(--border) }
.panel p { margin: 0 }
.panel h2 { display: flex; justify-content: space-between; align-items: baseline; margin: 0; font-size: .9rem }
.panel h2 small { color: var(--muted-foreground); font-weight: 400 }
:where(.rows, .rows > li) { margin: 0; padding: 0; list-style: none }
.lines { display: grid; flex: 1; min-width: 0; line-height: 1.25; text-align: start }
.lines b { font-weight: 600 }
.lines small { color: var(--muted-foreground); font-size: .76rem }

/* This is a crew's number, as it looks on the map. */
.disc {
  display: inline-grid;
  flex: none;
  place-items: center;
  width: 1.6rem;
  height: 1.6rem;
  border: 2px solid var(--tone);
  border-radius: 50%;
  color: var(--tone);
  font-weight: 800;
  line-height: 1;
}

.disc.free { background: var(--tone); color: var(--night) }

.floating-panel[role=tooltip] { border: 1px solid #3b5175; background: var(--popover); color: var(--foreground) }

@media (max-width: 1050px) {
  .console { display: block; height: auto; min-height: 100dvh }
}
