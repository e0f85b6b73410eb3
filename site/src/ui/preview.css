#stage {
  display: grid;
  grid-template: minmax(0, 1fr) auto / minmax(0, 1fr);
  min-height: 0;
  border-radius: var(--radius);
  overflow: hidden;
  background: radial-gradient(circle at 45% 35%, light-dark(#dfe8e0, #4a504b), light-dark(#aec2b7, #242826) 85%);
  cursor: grab;
  touch-action: none;
  user-select: none;
}

#stage:active { cursor: grabbing }

/* There's always room for two lines, so that the carton doesn't jump when a caption wraps. */
.caption {
  position: relative;
  min-height: 3.25rem;
  margin: 0 0.5rem;
  align-content: center;
  font-size: 0.875rem;
  text-align: center;
}

.controls { display: grid; grid-template-columns: 6.5rem 1fr; align-items: center; align-content: start; gap: 0.75rem }
.controls input { width: 100% }
.option { grid-column: 1 / -1 }
