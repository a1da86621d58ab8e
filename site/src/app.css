header {
  display: flex;
  flex-wrap: wrap;
  align-items: center;
  gap: 0.25rem 2rem;
  padding: 0.6rem max(1.25rem, 50% - 41rem);
  border-bottom: 5px solid;
  border-image: repeating-linear-gradient(-45deg, var(--hazard) 0 12px, var(--steel) 12px 24px) 5 round;
  background: var(--steel);
  color: #fff;
}

h1 { display: flex; align-items: center; gap: 0.3em; margin: 0; color: inherit; font-size: 1.2rem }
h1 img { width: 2rem; height: 2rem }
h1 span { color: #b3c5d1; font-weight: 400 }

header :global([role="tablist"]) { gap: 0.25rem; margin: 0; border: 0; box-shadow: none }

header :global([role="tab"]) {
  min-height: 2.1rem;
  margin: 0;
  padding: 0 0.9rem;
  border: 0;
  border-radius: 6px;
  box-shadow: none;
  color: #c9d7e0;
  font-weight: 600;
  outline-color: var(--hazard);
}

header :global([role="tab"]:hover) { background: #ffffff1a }
header :global([role="tab"][aria-selected="true"]) { background: var(--hazard); color: var(--steel); outline-color: #fff }

select { width: 9.5rem; margin-inline-start: auto; text-overflow: ellipsis }

main :global([role="tabpanel"]) { margin: 0; padding: 0 }
main > .alert { margin: 0 0 1rem }
main { padding: 1rem max(1.25rem, 50% - 41rem) 1.5rem }

@media (max-width: 640px) {
  header, main { padding-inline: 0.5rem }
  header { display: grid; grid-template-columns: minmax(0, 1fr) auto; gap: 0.4rem 0.5rem }
  h1 { font-size: 1rem; white-space: nowrap }
  h1 img { display: none }
  select { grid-area: 1 / 2; width: 6.5rem }
  header :global([role="tablist"]) { grid-column: 1 / 3 }
  header :global([role="tab"]) { flex: 1; justify-content: center; padding: 0 }
  main { padding-top: 0.5rem }
}
