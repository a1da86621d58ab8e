.controls {
  display: flex;
  flex-wrap: wrap;
  align-items: center;
  gap: 0.75rem 1.5rem;
  padding: 1rem 1.25rem;
  border-top: 1px solid var(--border);
}

p { flex: 1 1 16rem; min-height: 4.6em; align-content: center; margin: 0; color: var(--muted-foreground) }
strong { display: block; color: var(--foreground); font-size: 1.05rem }
.picked { color: var(--pick); font-weight: 600; white-space: nowrap }

.buttons { display: grid; flex: 0 1 31rem; grid-template-columns: repeat(3, 1fr); gap: 0.5rem }
button { min-height: 3.25rem; font-size: 0.95rem; font-weight: 600; touch-action: manipulation }
.stop, .pass { border-color: transparent; color: #fff }
.stop { background: #c92a1c; box-shadow: inset 0 -3px #0003 }
.pass { background: #15803d; box-shadow: inset 0 -3px #0003 }
.stop:hover, .pass:hover { filter: brightness(1.1) }

@media (max-width: 640px) {
  .controls { padding: 0.75rem }
  .buttons { order: -1; flex-grow: 1 }
  button { flex-direction: column; gap: 0.15rem; min-height: 3.75rem; padding-inline: 0.25rem; font-size: 0.85rem }
  p { min-height: 0 }
}
