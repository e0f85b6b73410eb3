#wording { grid-template-columns: minmax(0, 1fr) }
#wording :global([role=tablist]) { justify-content: space-between; gap: 0; margin: 0 }
#wording :global([role=tab]) { flex: 1 1 auto; padding-inline: 0; font-size: 0.8125rem }
#wording :global([role=tabpanel]) { margin: 0; padding: 0 }

.face { display: grid; gap: 0.5rem }
.fields { grid-template-columns: minmax(0, 1fr) 5rem }
label { gap: 0.125rem; min-width: 0; font-size: 0.75rem; font-weight: 500 }

/* A phone zooms in on a field with smaller text than this. */
label :global(input), textarea { width: 100%; min-width: 0; font-size: 1rem }

/* There's always room for two lines, so that what's below doesn't move as it's being clicked. */
.hint { min-height: 2lh }
.outcome { color: var(--foreground) }
.mistake { margin: 0; font-size: 0.8125rem; color: var(--refusal) }
