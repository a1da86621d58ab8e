.signal { --mark: var(--signal) }
.near { --mark: var(--near) }

.band { fill: var(--mark); opacity: 0.12 }
.late { fill: var(--pen); opacity: 0.06 }
.flag { stroke: var(--mark); stroke-width: 2 }
.caption { fill: var(--mark); font-size: 13px; font-weight: 700; text-anchor: end }
.late-count { fill: var(--muted-foreground); font: 12px var(--font-figures); text-anchor: middle }
.late-count:last-child { fill: var(--pen); font-weight: 700 }

.unseen { opacity: 0.3; fill: var(--pen) }
.unseen line { stroke: var(--pen); stroke-dasharray: 3 4 }
circle.fit { fill: var(--mark) }
circle.break { fill: var(--paper); stroke: var(--mark); stroke-width: 2.5 }
circle.pick { fill: none; stroke: var(--pick); stroke-width: 2.5 }

.legend {
  display: flex;
  flex-wrap: wrap;
  justify-content: center;
  gap: 0 1.25rem;
  margin: 0;
  padding: 0 0.75rem 0.5rem;
  background: var(--paper);
  color: var(--muted-foreground);
  font-size: 0.8rem;
  list-style: none;
}

li { display: flex; align-items: center; gap: 0.35rem; margin: 0 }
i { width: 12px; height: 12px; border-radius: 50% }
i.fit { background: var(--mark) }
i.break { border: 2.5px solid var(--mark) }
i.pick { width: 15px; height: 15px; border: 2.5px solid var(--pick) }
i.ghost-dot { width: 7px; height: 7px; background: var(--pen); opacity: 0.3 }

@media (max-width: 640px) {
  .late-count:not(:last-child) { display: none }
  .caption { font-size: 11px }
  circle.fit, circle.break { r: 4px }
  circle.pick { r: 7px; stroke-width: 1.5 }
}
