@import "stet/look";

@palette { color: #2c6a5b; gray: warm }

:root {
  --radius: 10px;
  --font-heading: "Iowan Old Style", "Palatino Linotype", Palatino, Georgia, serif;
  --desk: light-dark(#f6f2ea, #171614);
  --refusal: light-dark(#b3261e, #ff9d94);
}

.app { min-height: 100dvh; display: grid; grid-template: auto minmax(0, 1fr) / minmax(0, 1fr); background: var(--desk) }

main { display: grid; grid-template-columns: minmax(0, 1fr) }

.settings { background: var(--background); border-right: 1px solid var(--border) }
.settings section { display: grid; gap: 0.5rem; padding: 0.75rem 1.125rem; border-bottom: 1px solid var(--border) }
.settings section:last-child { border-bottom: 0 }
.settings header { display: flex; align-items: center; justify-content: space-between }
.settings h2 { margin: 0; font-size: 0.9375rem }

.fields { display: grid; grid-template-columns: repeat(2, minmax(0, 1fr)); gap: 0.375rem }
.fields.three { grid-template-columns: repeat(3, minmax(0, 1fr)) }
.hint { margin: 0; font-size: 0.75rem; color: var(--muted-foreground) }

.pane {
  display: grid;
  grid-template: auto 24rem auto / minmax(0, 1fr);
  align-content: start;
  gap: 0.75rem;
  padding: 1rem;
}

.pane > header { display: flex; align-items: baseline; justify-content: space-between; gap: 1rem }
.pane h2 { margin: 0; font-size: 1.125rem; white-space: nowrap }
.pane > header p { margin: 0; font-size: 0.8125rem; color: var(--muted-foreground) }

/* On a phone, the carton comes first, then its settings, and then the pattern. */
@media (width < 720px) {
  .pane:last-child { order: -1; grid-template-rows: auto 18rem auto }
  .settings { border-block: 1px solid var(--border); border-right: 0 }
}

@media (720px <= width < 1100px) {
  main { grid-template: auto 1fr / 21rem minmax(0, 1fr) }
  .settings { grid-row: 1 / -1 }
}

@media (width >= 1100px) {
  .app { height: 100dvh; min-height: 34rem }
  main { grid-template: auto minmax(0, 1fr) auto / 22rem minmax(0, 4fr) minmax(0, 3fr) }
  main > * { grid-row: 1 / -1 }
  .pane { grid-template-rows: subgrid }
  .pane + .pane { padding-left: 0.25rem }
  .settings { overflow-y: auto }
}
