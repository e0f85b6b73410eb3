svg { width: 4.75rem; height: auto; overflow: hidden }
path { stroke: var(--primary-text); vector-effect: non-scaling-stroke; stroke-linejoin: round }
.board { fill: var(--background) }
.folds { opacity: 0.35 }
