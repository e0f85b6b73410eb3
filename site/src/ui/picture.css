svg { width: 100%; height: 100%; overflow: visible; pointer-events: none }
path { fill: currentColor; fill-rule: evenodd }
.shadow { fill: rgb(20 28 20 / 32%); filter: blur(12px) }
.paint-edge, .paint-fold { fill: none; stroke: currentColor; stroke-width: 1.4; stroke-linecap: round }
.paint-fold { stroke-opacity: 0.6 }
