.picker { position: absolute; inset: 0; display: flex; touch-action: pan-y pinch-zoom }

button {
  position: relative;
  flex: none;
  height: 100%;
  min-width: 0;
  padding: 0;
  border: 0;
  border-radius: 0;
  background: none;
  outline-offset: -2px;
  cursor: pointer;
}

span {
  position: absolute;
  left: 50%;
  width: min(22px, 115%);
  aspect-ratio: 1;
  border: 1.5px dashed var(--pick);
  border-radius: 50%;
  translate: -50% -50%;
  opacity: 0.55;
  pointer-events: none;
}

@media (hover: hover) {
  button:hover { background: color-mix(in srgb, var(--pick) 8%, transparent) }
}

button[aria-pressed="true"] { background: color-mix(in srgb, var(--pick) 16%, transparent) }
button[aria-pressed="true"] span { border: 3px solid var(--pick); opacity: 1 }
