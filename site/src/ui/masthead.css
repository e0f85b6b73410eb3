.masthead {
  display: flex;
  flex-wrap: wrap;
  align-items: center;
  gap: 0.5rem;
  padding: 0.625rem 1rem;
  border-bottom: 1px solid var(--border);
  background: var(--background);
}

h1 { display: flex; align-items: center; gap: 0.5rem; width: 21.5rem; margin: 0; font-size: 1.25rem }
h1 :global(svg) { color: var(--primary-text) }
.examples { display: flex; flex-wrap: wrap; align-items: center; gap: 0.375rem }
.examples span { font-size: 0.8125rem; color: var(--muted-foreground) }
.tools { display: flex; margin-left: auto }

@media (width < 1100px) {
  .examples { order: 1; width: 100% }
}

@media (width < 720px) {
  .tools { margin: 0 auto 0 0 }
  .examples span { display: none }
  .examples button { flex: 1 }
}
