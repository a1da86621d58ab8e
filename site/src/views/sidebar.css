.panel { display: grid; gap: 0.75rem; padding-inline: 1rem }
ul, ol, p, li { margin: 0; padding: 0; list-style: none }

.rules { display: grid; grid-template-columns: repeat(auto-fill, minmax(15rem, 1fr)); gap: 0.7rem }
.rules li { display: flex; align-items: center; gap: 0.75rem }
.rules p { color: var(--muted-foreground); font-size: 0.85rem; line-height: 1.3 }
.rules b { display: block; color: var(--foreground); font-size: 0.95rem }
.hint { color: var(--muted-foreground); font-size: 0.8rem }

.calls { display: flex; gap: 0.35rem }

.calls li {
  display: grid;
  place-items: center;
  width: 1.75rem;
  height: 1.75rem;
  border-radius: 50%;
  background: var(--secondary);
  color: var(--card);
}

.calls .call-success { background: var(--success) }
.calls .call-warning { background: var(--warning) }
.calls .call-danger { background: var(--destructive) }

.keys { gap: 0.35rem }

@media (hover: none), (max-width: 640px) {
  .keys { display: none }
}
