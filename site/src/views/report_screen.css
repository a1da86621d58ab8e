.overview { display: grid; grid-template-columns: minmax(0, 3fr) minmax(0, 2fr); gap: 1rem }
section { display: grid; grid-template-columns: minmax(0, 1fr); gap: 0.75rem }
.empty { padding-block: 4rem }

.diagnosis { align-content: space-between }
.diagnosis h3 { margin: 0; font-size: 1.9rem; line-height: 1.15 }
.diagnosis p { margin: 0; font-size: 1rem }
small { color: var(--muted-foreground) }

dl { display: grid; grid-template-columns: repeat(auto-fit, minmax(8.5rem, 1fr)); gap: 0.75rem; margin: 0 }
dl > div { display: grid; grid-template-rows: 2.6em auto; padding: 0.75rem; border-radius: 8px; background: var(--muted) }
dt { margin: 0; color: var(--muted-foreground); font-size: 0.85rem; line-height: 1.3 }
dd { margin: 0; color: var(--foreground); font-size: 1.5rem; font-weight: 700 }
.bar { display: block; height: 6px; margin-top: 0.25rem; border-radius: 3px; background: var(--accent) }
.bar i { display: block; height: 100%; border-radius: 3px; background: var(--primary) }
.habit dd { color: var(--signal) }
.habit .bar i { background: var(--signal) }

@media (max-width: 860px) {
  .overview { grid-template-columns: minmax(0, 1fr) }
}
