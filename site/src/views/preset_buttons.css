.presets { display: flex; flex-wrap: wrap; align-items: center; gap: 0.4rem; margin-bottom: 1rem }
.presets [aria-pressed="true"] { border-color: var(--primary); background: var(--primary); color: var(--primary-foreground) }

.presets.brief { margin: 0.6rem 0 0; color: var(--muted-foreground); font-size: 0.85rem }
