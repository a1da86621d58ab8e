header {
  display: flex;
  flex-wrap: wrap;
  align-items: center;
  gap: 0.25rem 2rem;
  padding: 0.6rem max(1.25rem, 50% - 41rem);
  border-bottom: 5px solid;
  border-image: repeating-linear-gradient(-45deg, var(--hazard) 0 12px, var(--steel) 12px 24px) 5 round;
  background: var(--steel);
  color: #fff;
}

h1 { display: flex; align-items: center; gap: 0.3em; margin: 0; color: inherit; font-size: 1.2rem }
h1 img { width: 2rem; height: 2rem }
h1 span { color: #b3c5d1; font-weight: 400 }

main { padding: 1rem max(1.25rem, 50% - 41rem) 1.5rem }

@media (max-width: 640px) {
  header, main { padding-inline: 0.5rem }
  main { padding-top: 0.5rem }
}
