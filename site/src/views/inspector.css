.inspector {
  position: sticky;
  bottom: 1rem;
  z-index: 5;
  display: grid;
  grid-template-columns: minmax(0, 1fr) auto auto;
  align-items: center;
  gap: 0.5rem 1rem;
  padding: 0.7rem 0.7rem 0.7rem 1.1rem;
  border: 1px solid var(--border);
  border-left: 5px solid var(--brass);
  border-radius: var(--radius);
  background: var(--card);
  box-shadow: 0 6px 28px #0005;
}

.inspector > button { grid-area: 1 / -2 }

.words { overflow-wrap: anywhere }
.words strong { font: 700 1.2rem var(--font-heading) }
.words p { margin: 0; font-size: 0.9rem }
.words p:first-of-type { color: var(--muted-foreground) }

.buttons { display: flex; flex-wrap: wrap; gap: 0.4rem }

@media (width < 70rem) {
  .inspector { grid-template-columns: minmax(0, 1fr) auto; align-items: start; bottom: 0.5rem }
  .buttons { grid-column: 1 / -1 }
}
