.exact { --tie: light-dark(#7c3aed, #c4a5ff) }
svg { overflow: visible }
path { fill: none; stroke: var(--pen); stroke-width: 1.5; stroke-linejoin: round }

.on-line path { fill: var(--paper); stroke: var(--tie); stroke-width: 2 }
.flat path { stroke: var(--tie); stroke-width: 2 }

/* A step's mark is above it, unless that would put it among the captions. */
.step path { translate: 0 -11px }
.step.high path { translate: 0 11px }

/* Figures are turned on end, so that those of neighbors don't overlap. */
.off-paper path { fill: var(--pen) }
.off-paper.low path { rotate: 180deg }
.off-paper.low text { translate: 0 -14px; text-anchor: start }

.off-paper text {
  fill: var(--pen);
  stroke: var(--paper);
  stroke-width: 4;
  paint-order: stroke;
  font: 700 12px var(--font-figures);
  dominant-baseline: central;
  text-anchor: end;
  translate: 0 14px;
  rotate: -90deg;
}

.key {
  display: flex;
  flex-wrap: wrap;
  justify-content: center;
  gap: 0 1.25rem;
  margin: 0;
  padding: 0 0.75rem 0.5rem;
  background: var(--paper);
  color: var(--muted-foreground);
  font-size: 0.8rem;
  list-style: none;
}

.key li { display: flex; align-items: center; gap: 0.3rem; margin: 0 }
.key svg { width: 15px; height: 15px }

@media (max-width: 640px) {
  g path { scale: 0.7 }
  .off-paper text { font-size: 10px; stroke-width: 2 }
  .key { column-gap: 0.5rem; padding-inline: 0; font-size: 0.72rem }
  .key li { gap: 0.15rem }
}
