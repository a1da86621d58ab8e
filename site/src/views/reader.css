.reader { position: absolute; inset: 0; display: flex }

button {
  flex: none;
  height: 100%;
  min-width: 0;
  padding: 0;
  border: 0;
  border-radius: 0;
  background: none;
  outline-offset: -2px;
  cursor: default;
}

button.read { background: color-mix(in srgb, var(--pen) 6%, transparent) }

.readout {
  margin: 0;
  padding: 0 0.75rem;
  background: var(--paper);
  font-weight: 600;
  text-align: center;
  overflow-wrap: anywhere;
}

/* It keeps its height as it changes, so that the buttons below it stay put. */
@media (max-width: 640px) {
  .readout { min-height: 2lh; font-size: 0.8rem }
}
