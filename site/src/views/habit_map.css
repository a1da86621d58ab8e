.map { display: grid; grid-template-columns: auto minmax(0, 1fr); margin: 0; padding: 1rem 1rem 0 0 }
.up, .along, figcaption { color: var(--muted-foreground); font-size: 0.8rem; text-align: center }
.up { margin-right: 1.5rem; rotate: 180deg; writing-mode: vertical-rl }
.along { grid-column: 2; margin-top: 1.5rem }
.up, .along { color: var(--foreground); font-weight: 600 }
figcaption { grid-column: 2; margin: 0.2rem 0 0 }

.field {
  position: relative;
  display: grid;
  grid-template: 2fr 1fr / minmax(0, 1fr) minmax(0, 2fr);
  height: 15rem;
}

.region { display: grid; place-items: start end; padding: 0.4rem 0.6rem; font-size: 0.8rem; font-weight: 600 }
.steady { border-radius: 0 0 0 8px; background: var(--success-soft); color: var(--success) }
.overlooks, .chases { background: var(--warning-soft); color: var(--warning) }
.overlooks { border-radius: 8px 0 0 }
.chases { border-radius: 0 0 8px }
.both { border-radius: 0 8px 0 0; background: var(--destructive-soft); color: var(--destructive) }
.overlooks, .steady { border-right: 1px dashed var(--input) }
.overlooks, .both { border-bottom: 1px dashed var(--input) }

/* A spot runs from its first pin's center to its last's, so only half a pin can overhang the field. */
.spot { position: absolute; display: flex; --overhang: calc(-1rem - 2px) }
.pin { display: flex; border: 2px solid var(--foreground); border-radius: 50%; background: var(--card) }
.pin:first-child { margin-left: var(--overhang) }
.pin:last-child { margin-right: var(--overhang) }
.pin + .pin { margin-left: -0.5rem }
.provisional { border-style: dashed }
