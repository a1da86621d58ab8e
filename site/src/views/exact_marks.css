.exact { --tie: light-dark(#7c3aed, #c4a5ff) }
svg { overflow: visible }
path { fill: none; stroke: var(--pen); stroke-width: 1.5; stroke-linejoin: round }

.on-line path { fill: var(--paper); stroke: var(--tie); stroke-width: 2 }
.flat path { stroke: var(--tie); stroke-width: 2 }

/* A step's mark is above it, unless that would put it among the captions. */
.step path { translate: 0 -11px }
.step.high path { translate: 0 11px }

.off-paper path { fill: var(--pen) }
.off-paper .gap { fill: var(--paper); stroke: none }
.off-paper.low path { rotate: 180deg }

/* A tag is turned on end and keeps to its column, so that it hides no other tag or point. */
.figure-tag {
  position: absolute;
  top: 15px;
  align-content: center;
  width: clamp(8px, 4% - 1px, 18px);
  padding: 5px 0;
  border-radius: 3px;
  background: var(--pen);
  color: var(--paper);
  font: 700 12px / 1 var(--font-figures);
  text-box: trim-both cap alphabetic;
  white-space: nowrap;
  writing-mode: vertical-rl;
  rotate: 180deg;
  translate: -50%;
  pointer-events: none;
  print-color-adjust: exact;
}

.figure-tag.low { top: auto; bottom: 15px }

/* It's paler, but stays solid. */
.figure-tag.unseen { background: color-mix(in srgb, var(--pen) 20%, var(--paper)); color: var(--pen) }

.key {
  display: flex;
  flex-wrap: wrap;
  justify-content: center;
  gap: 0 1.25rem;
  margin: 0;
  padding: 0 0.75rem 0.5rem;
  background: var(--paper);
  color: var(--muted-foreground);
  font-size: 0.8rem;
  list-style: none;
}

.key li { display: flex; align-items: center; gap: 0.3rem; margin: 0 }
.key svg { width: 15px; height: 15px }

@media (max-width: 640px) {
  g path { scale: 0.7 }
  .figure-tag { font-size: 10px }
  .key { column-gap: 0.5rem; padding-inline: 0; font-size: 0.72rem }
  .key li { gap: 0.15rem }
}
