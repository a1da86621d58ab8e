.circle { display: grid; grid-template-columns: minmax(0, 2fr) minmax(0, 1fr); align-items: start; gap: 1rem }
small { display: block; margin-top: 0.75rem; color: var(--muted-foreground) }
.who { display: inline-flex; align-items: center; gap: 0.6rem }
.actions { display: inline-flex; gap: 0.15rem }

/* A name wraps only if it needs more than the room that the other columns leave. On a narrower
   screen the rows are cards. */
section { container-type: inline-size }
.who b { overflow-wrap: anywhere; white-space: normal }
@media (width > 48rem) { .who b { width: max-content; max-width: calc(100cqw - 38rem) } }

@media (max-width: 1150px) {
  .circle { grid-template-columns: minmax(0, 1fr) }
}
