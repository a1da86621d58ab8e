.screen { outline: none }
.empty { padding-block: 4rem }

.sheet { display: grid; grid-template-columns: minmax(0, 1fr); gap: 0.75rem; overflow-wrap: anywhere }
.sheet header { display: flex; flex-wrap: wrap; align-items: start; gap: 0.5rem 0.15rem }
.sheet hgroup { flex: 1 1 20rem; min-width: 0 }
.sheet .extend { margin-right: auto }
.sheet h3 { margin: 0; font-size: 1.15rem }
.sheet p { margin: 0; color: var(--muted-foreground) }
