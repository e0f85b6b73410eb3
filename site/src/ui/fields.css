.length { gap: 0.125rem; min-width: 0; font-size: 0.75rem; font-weight: 500 }
.length .input { min-width: 0; gap: 0; padding-inline: 0 0.5rem }
.length input { width: 100%; min-width: 0; padding-inline: 0.625rem 0; font-size: 1rem; font-variant-numeric: tabular-nums }
.unit { color: var(--muted-foreground); font-size: 0.75rem }

/* A message goes under its whole row of fields. */
.mistake { grid-column: 1 / -1; order: 1; margin: 0; font-size: 0.8125rem; color: var(--refusal) }

.tiles { display: grid; grid-template-columns: repeat(3, minmax(0, 1fr)); gap: 0.375rem }
.tiles.fours { grid-template-columns: repeat(4, minmax(0, 1fr)) }

.tile {
  position: relative;
  display: flex;
  flex-direction: column;
  align-items: center;
  gap: 0.25rem;
  padding: 0.4375rem 0 0.3125rem;
  border: 1px solid var(--border);
  border-radius: 8px;
  font-size: 0.75rem;
  white-space: nowrap;
}

.tile input { position: absolute; inset: 0; z-index: 1; width: 100%; height: 100%; margin: 0; opacity: 0; border-radius: 0; cursor: pointer }
.tile:hover { background: var(--muted) }

.tile:has(:checked) {
  border-color: var(--primary-text);
  box-shadow: inset 0 0 0 1px var(--primary-text);
  background: color-mix(in srgb, var(--primary) 9%, transparent);
}

.tile:has(:focus-visible) { outline: 2px solid var(--ring); outline-offset: 2px }
.switch { display: flex; align-items: center; justify-content: space-between; width: 100%; font-size: 0.875rem }
