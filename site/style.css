@import "stet/look";

@palette { color: #2c6a5b; gray: warm }

:root {
  --radius: 10px;
  --font-heading: "Iowan Old Style", "Palatino Linotype", Palatino, Georgia, serif;
  --desk: light-dark(#f6f2ea, #171614);
  --refusal: light-dark(#b3261e, #ff9d94);
}

.app { min-height: 100dvh; display: grid; grid-template: auto minmax(0, 1fr) / minmax(0, 1fr); background: var(--desk) }

.masthead {
  display: flex;
  align-items: center;
  gap: 0.25rem;
  padding: 0.625rem 1.25rem;
  border-bottom: 1px solid var(--border);
  background: var(--background);
}

.masthead h1 { display: flex; align-items: center; gap: 0.5rem; margin: 0 auto 0 0; font-size: 1.25rem }
.masthead h1 svg { color: var(--primary-text) }

main { display: grid; grid-template-columns: minmax(0, 1fr) }

.settings { background: var(--background); border-right: 1px solid var(--border) }
.settings section { display: grid; gap: 0.5rem; padding: 0.75rem 1.125rem; border-bottom: 1px solid var(--border) }
.settings section:last-child { border-bottom: 0 }
.settings header { display: flex; align-items: center; justify-content: space-between }
.settings h2 { margin: 0; font-size: 0.9375rem }

.fields { display: grid; grid-template-columns: repeat(2, minmax(0, 1fr)); gap: 0.375rem }
.fields.three { grid-template-columns: repeat(3, minmax(0, 1fr)) }
.hint { margin: 0; font-size: 0.75rem; color: var(--muted-foreground) }

.pane {
  display: grid;
  grid-template: auto minmax(0, 1fr) / minmax(0, 1fr);
  gap: 0.75rem;
  padding: 1rem;
}

.pane > header { display: flex; align-items: baseline; justify-content: space-between; gap: 1rem }
.pane h2 { margin: 0; font-size: 1.125rem; white-space: nowrap }
.pane > header p { margin: 0; font-size: 0.8125rem; color: var(--muted-foreground) }

@media (min-width: 1100px) {
  .app { height: 100dvh }
  main { grid-template: auto minmax(0, 1fr) auto / 21rem minmax(0, 4fr) minmax(0, 3fr) }
  main > * { grid-row: 1 / -1 }
  .pane { grid-template-rows: subgrid }
  .pane + .pane { padding-left: 0 }
  .settings { overflow-y: auto }
}
