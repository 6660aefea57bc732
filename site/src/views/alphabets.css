.presets { display: flex; flex-wrap: wrap; gap: 0.4rem; margin-bottom: 1rem }
.presets [aria-pressed="true"] { border-color: var(--primary); background: var(--primary); color: var(--primary-foreground) }

.tables { display: grid; grid-template-columns: repeat(2, minmax(0, 1fr)); align-items: start; gap: 1rem }

@media (width < 60rem) { .tables { grid-template-columns: minmax(0, 1fr) } }
