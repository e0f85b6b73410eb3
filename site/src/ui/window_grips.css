path, circle { vector-effect: non-scaling-stroke }
path { fill: transparent; cursor: move }
path:hover { fill: rgb(255 255 255 / 14%) }
circle { fill: white; stroke: #33302a; stroke-width: 1.5; cursor: nwse-resize }
.refused path { fill: rgb(240 90 75 / 30%); stroke: #f05a4b; stroke-width: 1.5; stroke-dasharray: 2 3 }
