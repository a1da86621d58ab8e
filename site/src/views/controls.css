/* The buttons stay put as the prompt grows. The readout above may grow or shrink by a line, so
   there's more than that between Pass the batch and any button above or below it. */
.controls {
  display: flex;
  flex-wrap: wrap;
  align-items: start;
  gap: 0.75rem 1.5rem;
  padding: 1rem 1.25rem;
  border-top: 1px solid var(--border);
}

.prompt { display: flex; flex: 1 1 20rem; align-items: start; gap: 0.75rem }
p { flex: 1; min-height: 4.6em; align-content: center; margin: 0; color: var(--muted-foreground) }
strong { display: block; color: var(--foreground); font-size: 1.05rem }
.picked { color: var(--pick); font-weight: 600; white-space: nowrap }

.buttons { display: grid; flex: 1 1 27rem; max-width: 31rem; grid-template-columns: repeat(3, 1fr); gap: 0.5rem }
button { min-height: 3.25rem; margin-top: 0.375rem; font-size: 0.95rem; font-weight: 600; touch-action: manipulation }
.stop, .pass { border-color: transparent; color: #fff }
.stop { background: #c92a1c; box-shadow: inset 0 -3px #0003 }
.pass { background: #15803d; box-shadow: inset 0 -3px #0003 }
.stop:hover, .pass:hover { filter: brightness(1.1) }

@media (max-width: 640px) {
  .controls { row-gap: 1.5rem; padding: 0.75rem }
  .buttons { order: -1; flex-basis: 100%; max-width: none }
  button { flex-direction: column; gap: 0.15rem; min-height: 3.75rem; margin-top: 0; padding-inline: 0.25rem; font-size: 0.85rem }
  p { min-height: 0 }
}
