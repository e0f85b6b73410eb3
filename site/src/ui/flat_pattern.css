.pattern {
  --cut: #d3342b;
  --crease: #1f6fd0;
  --glue: #e9a820;
  --reverse-glue: #f3e2b4;
  overflow: clip;
}

/* A cutting mat. */
.mat {
  --line: rgb(255 255 255 / 7%);
  position: relative;
  min-height: 0;
  border-radius: var(--radius);
  overflow: hidden;
  background:
    linear-gradient(var(--line) 1px, transparent 0) center / 24px 24px,
    linear-gradient(90deg, var(--line) 1px, transparent 0) center / 24px 24px,
    light-dark(#2c5a50, #1c3832);
}

.bench { display: grid; grid-template: minmax(0, 1fr) auto / minmax(0, 1fr); min-height: 0 }
.held { height: var(--held-height) }
.notices { position: relative; display: grid; gap: 0.375rem }
.notices:has(> :global(*)) { margin-top: 0.5rem }

/* Where the page scrolls, notices make it longer. Otherwise they take their room from the mat. */
@media (width < 1100px) {
  .pane.pattern { grid-template-rows: none }
  .mat { height: 24rem }
}

@media (width >= 1100px) {
  .notices { max-height: 30dvh; overflow-y: auto }
}

svg { display: block; width: 100%; height: 100%; user-select: none }
path { fill: none; vector-effect: non-scaling-stroke; stroke-linejoin: round }
.name { fill: #5d574c; text-anchor: middle }

.board { fill: #fffdf7; fill-rule: evenodd }
.cut { stroke: var(--cut); stroke-width: 1.75 }
.crease { stroke: var(--crease); stroke-width: 1.25; stroke-dasharray: 6 4 }
.arrow { stroke: #8a8273; stroke-width: 1.25; stroke-linecap: round }
.glue { fill: url(#hatch) }
.glue.reverse { fill: var(--reverse-glue) }
.stripe { fill: var(--glue) }

footer { display: grid; gap: 0.625rem }

.legend {
  display: flex;
  flex-wrap: wrap;
  gap: 0.25rem 1rem;
  margin: 0;
  padding: 0;
  list-style: none;
  font-size: 0.8125rem;
  color: var(--muted-foreground);
}

.legend li { display: flex; align-items: center; gap: 0.375rem; margin: 0 }
.legend span { width: 1.125rem }
.key-cut { border-top: 2px solid var(--cut) }
.key-crease { border-top: 2px dashed var(--crease) }
.key-glue { height: 0.75rem; background: repeating-linear-gradient(135deg, var(--glue) 0 2px, #fffdf7 0 4px) }
.key-reverse { height: 0.75rem; background: var(--reverse-glue) }
