.map { display: grid; grid-template-columns: auto minmax(0, 1fr); margin: 0; padding: 1rem 1rem 0 0 }
.up, .along, figcaption { color: var(--muted-foreground); font-size: 0.8rem; text-align: center }
.up { margin-right: 1.5rem; rotate: 180deg; writing-mode: vertical-rl }
.along { grid-column: 2; margin-top: 1.5rem }
.up, .along { color: var(--foreground); font-weight: 600 }
figcaption { grid-column: 2; margin: 0.2rem 0 0 }

.field {
  position: relative;
  display: grid;
  grid-template: 2fr 1fr / minmax(0, 1fr) minmax(0, 2fr);
  height: 15rem;
}

.region { display: grid; place-items: start end; padding: 0.4rem 0.6rem; font-size: 0.8rem; font-weight: 600 }
.steady { border-radius: 0 0 0 8px; background: var(--success-soft); color: var(--success) }
.overlooks, .chases { background: var(--warning-soft); color: var(--warning) }
.overlooks { border-radius: 8px 0 0 }
.chases { border-radius: 0 0 8px }
.both { border-radius: 0 8px 0 0; background: var(--destructive-soft); color: var(--destructive) }
.overlooks, .steady { border-right: 1px dashed var(--input) }
.overlooks, .both { border-bottom: 1px dashed var(--input) }

.spot { position: absolute; display: flex; translate: -50% 50% }
.pin, .ring { display: flex; border: 2px solid var(--foreground); border-radius: 50%; background: var(--card) }
button.pin { justify-content: center; width: calc(2rem + 4px); height: calc(2rem + 4px); min-height: 0; padding: 0; font-weight: 700 }
.provisional { border-style: dashed }

/* A long list is cut partway through a row, which shows that it scrolls. */
.gathered { display: grid; gap: 0.5rem; max-height: min(18rem, 40dvh); margin: 0; padding: 0; overflow-y: auto }
.gathered li { display: flex; align-items: center; gap: 0.6rem; margin: 0 }
.gathered p { min-width: 0; margin: 0; overflow-wrap: anywhere }
.gathered small { display: block; color: var(--muted-foreground) }
