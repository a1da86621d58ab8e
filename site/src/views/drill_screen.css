.bench {
  overflow: hidden;
  border: 1px solid var(--border);
  border-radius: 12px;
  background: var(--card);
}

.drill { display: grid; grid-template-columns: minmax(0, 1fr) 19rem; align-items: start; gap: 1rem }
aside { display: grid; gap: 1rem }

@media (max-width: 1050px) {
  .drill { grid-template-columns: minmax(0, 1fr) }
}
