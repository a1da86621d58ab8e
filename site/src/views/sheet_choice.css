.choice { display: flex; flex-wrap: wrap; align-items: center; gap: 0.25rem 1rem; padding: 0.4rem 1.25rem }
label { display: flex; align-items: center; gap: 0.6rem; white-space: nowrap }
select { width: 13rem; text-overflow: ellipsis }
p { margin: 0; color: var(--muted-foreground); overflow-wrap: anywhere }

@media (max-width: 640px) {
  .choice { padding-inline: 0.75rem }
}
