.downloads { display: grid; gap: 1rem; outline: none }
header { display: flex; align-items: center; justify-content: space-between }
section { display: grid; gap: 0.5rem; padding-top: 1rem; border-top: 1px solid var(--border) }
h2, h3, p { margin: 0 }
h3 { font-size: 0.9375rem }
p { font-size: 0.8125rem; color: var(--muted-foreground) }
#page-count, #slit-count, .unavailable { color: var(--foreground) }
