.tone-success { --tone: var(--success); --wash: var(--success-soft) }
.tone-warning { --tone: var(--warning); --wash: var(--warning-soft) }
.tone-danger { --tone: var(--destructive); --wash: var(--destructive-soft) }

.debrief {
  display: grid;
  grid-template-columns: auto 1fr auto;
  align-items: center;
  gap: 0.75rem 1rem;
  padding: 0.9rem 1.25rem;
  border-top: 3px solid var(--tone);
  background: var(--wash);
}

.seal {
  display: grid;
  place-items: center;
  width: 2.75rem;
  height: 2.75rem;
  border-radius: 50%;
  background: var(--tone);
  color: var(--card);
  animation: stamp 0.25s ease-out;
}

.seal :global(svg) { width: 1.5rem; height: 1.5rem }
@keyframes stamp { from { scale: 1.8; opacity: 0 } }

h2 { margin: 0; color: var(--tone); font-size: 1.2rem }
p { margin: 0.2rem 0 0 }
.outlook { display: flex; align-items: center; gap: 0.4rem; font-weight: 600 }
button { min-height: 3.25rem; padding-inline: 1.25rem; font-size: 0.95rem; font-weight: 600 }

@media (max-width: 640px) {
  .debrief { grid-template-columns: 1fr; padding: 0.75rem }
  .seal { display: none }
}
