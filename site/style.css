@import "stet/look";

@palette { color: #0f6a8b; gray: cool }

/* Red is kept for signals and stops, amber for near misses, and the main color for the learner's picks. */
:root {
  --radius: 8px;
  --steel: #14232e;
  --hazard: #ffc53d;
  --floor: light-dark(#eef1f3, #0d1418);
  --paper: light-dark(#fffefa, #151f26);
  --pen: light-dark(#1c2f3d, #dbe6ed);
  --signal: light-dark(#d22d1e, #ff7566);
  --near: light-dark(#a86400, #ffbe45);
  --good: light-dark(#15803d, #55d187);
  --pick: light-dark(#0a76c2, #5cb8ff);
  --font-figures: ui-monospace, "SF Mono", Menlo, Consolas, "Liberation Mono", monospace;
}

html { background: var(--floor) }

.panel {
  background: var(--card);
  border: 1px solid var(--border);
  border-radius: 12px;
  padding: 1rem 1.25rem;
}

.panel tr { --row-background: var(--card) }
.panel thead th { background: var(--card) }

.eyebrow {
  margin: 0;
  color: var(--muted-foreground);
  font-size: 0.75rem;
  font-weight: 700;
  letter-spacing: 0.08em;
  text-transform: uppercase;
}

@media (prefers-reduced-motion: reduce) {
  *, ::before, ::after { animation: none !important; transition: none !important }
}

/* Every screen but the drill is a heading and then a column of panels. */
.screen { display: grid; grid-template-columns: minmax(0, 1fr); gap: 1rem }
.screen > header { display: flex; flex-wrap: wrap; align-items: center; gap: 0.75rem }
.screen > header hgroup { flex: 1 1 20rem }
.screen > header h2 { margin: 0; font-size: 1.4rem; overflow-wrap: anywhere }
.screen > header p { margin: 0.15rem 0 0; color: var(--muted-foreground) }
