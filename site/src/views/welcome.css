.welcome {
  position: absolute;
  top: 50%;
  left: 53%;
  width: min(27rem, 88%);
  padding: 1.25rem 1.5rem;
  border: 1px solid var(--border);
  border-radius: 12px;
  background: var(--card);
  box-shadow: 0 12px 40px #0002;
  translate: -50% -50%;
}

h2 { margin: 0; font-size: 1.25rem }
ol { margin: 0.85rem 0; padding: 0; list-style: none }
li { position: relative; margin: 0.55rem 0; padding-left: 2.1rem; font-size: 0.95rem; line-height: 1.5rem; counter-increment: step }

li::before {
  content: counter(step);
  position: absolute;
  left: 0;
  width: 1.5rem;
  border-radius: 50%;
  background: var(--hazard);
  color: var(--steel);
  font-weight: 700;
  text-align: center;
}

p { margin: 0; color: var(--muted-foreground) }

@media (max-width: 640px) {
  .welcome { padding: 0.9rem 1rem }
  h2 { font-size: 1.05rem }
  li { margin-block: 0.3rem; font-size: 0.875rem }
}
