.screen { outline: none }
.empty { padding-block: 4rem }

.sheet { display: grid; grid-template-columns: minmax(0, 1fr); gap: 0.75rem; overflow-wrap: anywhere }
.sheet header { display: flex; align-items: start; gap: 0.15rem }
.sheet hgroup { flex: 1; min-width: 0 }
.sheet h3 { margin: 0; font-size: 1.15rem }
.sheet p { margin: 0; color: var(--muted-foreground) }
