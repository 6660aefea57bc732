.workroom { display: grid; grid-template-columns: minmax(0, 1fr); align-items: start; gap: 1.25rem }

nav.panel { display: flex; flex-direction: column; gap: 0.5rem; max-height: 17rem; padding: 0.6rem }

.hint { margin: 0 0 0.6rem; color: var(--muted-foreground); font-size: 0.85rem }

.empty { margin-bottom: 1.25rem; padding-block: 4rem }

@media screen and (width >= 60rem) {
  .workroom { grid-template-columns: 17.5rem minmax(0, 1fr) }
  nav.panel { position: sticky; top: 1rem; max-height: calc(100dvh - 2rem) }
}
