.circle { display: grid; grid-template-columns: minmax(0, 2fr) minmax(0, 1fr); align-items: start; gap: 1rem }
small { display: block; margin-top: 0.75rem; color: var(--muted-foreground) }
.who { display: inline-flex; align-items: center; gap: 0.6rem }
.actions { display: inline-flex; gap: 0.15rem }

@media (max-width: 1150px) {
  .circle { grid-template-columns: minmax(0, 1fr) }
}
