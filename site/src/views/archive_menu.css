.sample { order: -1; margin: 0 0.75rem 0 0; color: var(--muted-foreground); font-size: 0.9rem }
