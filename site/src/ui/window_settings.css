.shape { width: 1.25rem; height: 1.25rem; fill: none; stroke: var(--primary-text) }
.reason { color: var(--refusal) }
