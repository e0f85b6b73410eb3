.figures {
  display: flex;
  flex-wrap: wrap;
  justify-content: space-between;
  gap: 0.5rem 1rem;
  margin: 0;
  padding-top: 0.75rem;
  border-top: 1px solid var(--border);
}

dt { font-size: 0.75rem; font-weight: 400; color: var(--muted-foreground) }
dd { margin: 0; font-size: 0.8125rem; font-weight: 600; font-variant-numeric: tabular-nums }
