.bench {
  overflow: hidden;
  border: 1px solid var(--border);
  border-radius: 12px;
  background: var(--card);
}

/* The chart gives up some height for the choice of sheet, and for a batch's readout and key. */
.has-sheets { --extra-rows: 48px }
.own { --extra-rows: 96px }

.drill { display: grid; grid-template-columns: minmax(0, 1fr) 19rem; align-items: start; gap: 1rem }
aside { display: grid; gap: 1rem }

@media (max-width: 1050px) {
  /* The chart gives up some height for the choice of sheet, and for a batch's readout and key. */
.has-sheets { --extra-rows: 48px }
.own { --extra-rows: 96px }

.drill { grid-template-columns: minmax(0, 1fr) }
}
