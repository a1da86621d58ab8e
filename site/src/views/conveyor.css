.conveyor {
  --lamp: #3ddc84;
  display: grid;
  grid-template-columns: auto minmax(0, 1fr) auto;
  align-items: center;
  gap: 0.5rem 1.25rem;
  padding: 0.6rem 1.25rem;
  background: #1f3442;
  color: #fff;
}

.conveyor.stopped { --lamp: #ff5c4d }

.job { display: flex; align-items: center; gap: 0.85rem }
.job h2 { margin: 0; color: inherit; font-size: 1rem }
.job p { margin: 0; color: #b3c5d1; font-size: 0.85rem }

.lamp {
  flex: none;
  width: 1.4rem;
  height: 1.4rem;
  border-radius: 50%;
  background: radial-gradient(circle at 35% 30%, #fff9, transparent 45%), var(--lamp);
  box-shadow: 0 0 0 3px #0005, 0 0 18px 3px var(--lamp);
}

.belt {
  position: relative;
  height: 60px;
  overflow: hidden;
  mask-image: linear-gradient(90deg, transparent, #000 18%, #000 82%, transparent);
}

.belt::after {
  content: "";
  position: absolute;
  inset: auto 0 0;
  height: 12px;
  background: radial-gradient(circle, #7d93a2 2.5px, transparent 3.5px) center / 16px 12px, #0e1a22;
}

.parts { position: absolute; bottom: 12px; left: 50%; display: flex; transition: translate 0.3s ease-out }
.parts span { display: grid; place-items: center; width: 52px; color: #7d93a2; transition: color 0.3s }
.parts .measured { color: #fff }
.parts :global(svg) { width: 28px; height: 28px; stroke-width: 1.6 }

.gantry {
  position: absolute;
  inset: 2px calc(50% - 24px) 12px;
  border: solid var(--hazard);
  border-width: 7px 3px 0;
  border-radius: 6px 6px 0 0;
  background: linear-gradient(color-mix(in srgb, var(--lamp) 40%, transparent), transparent);
}

.gauge {
  display: grid;
  grid-template-columns: auto auto;
  gap: 0 1rem;
  margin: 0;
  padding: 0.35rem 0.75rem;
  width: 12.5rem;
  border-radius: 6px;
  background: #0a1217;
  color: var(--hazard);
  font-family: var(--font-figures);
  white-space: nowrap;
}

.gauge small { color: #b3c5d1; font-size: 0.72rem }
.gauge small:last-child { text-align: end }
.gauge b { grid-area: 2 / 1 / 3 / 3; font-size: 1.4rem; line-height: 1.2; text-align: end }

/* A sheet's name, unit and figures may all be long. */
.own .job div { min-width: 0; max-width: 16rem; overflow-wrap: anywhere }
.own .job p, .own .gauge b { overflow: hidden; text-overflow: ellipsis; white-space: nowrap }
.own .gauge b { font-size: 1.2rem }

@media (max-width: 860px) {
  .conveyor { grid-template-columns: minmax(0, 1fr) auto; column-gap: 0.5rem; padding-inline: 0.75rem }
  .belt { display: none }
}

@media (max-width: 640px) {
  .job { gap: 0.6rem }
  .job h2 { font-size: 0.85rem }
  .job p { font-size: 0.75rem }
  .lamp { width: 1rem; height: 1rem }
  .gauge { width: 9.25rem; gap: 0; padding-inline: 0.5rem }
  .gauge small { font-size: 0.65rem }
  .gauge b { font-size: 1.1rem }
  .own .gauge b { font-size: 0.95rem }
}
