path, circle { vector-effect: non-scaling-stroke }
path { fill: transparent; cursor: move }
path:hover { fill: rgb(255 255 255 / 14%) }
circle { fill: white; stroke: #33302a; stroke-width: 1.5; cursor: nwse-resize }
.refused path { fill: rgb(240 90 75 / 30%); stroke: #f05a4b; stroke-width: 1.5; stroke-dasharray: 2 3 }

/* A window is judged by the rectangle round it, so that shows while it's held or refused. */
.grips .extent { fill: none; stroke-dasharray: 2 3; stroke-width: 1; pointer-events: none }
.grips:hover .extent { stroke: #8a8273 }
