small { display: block; color: var(--muted-foreground) }

p { margin: 0; padding: 0.4rem 0.6rem; border-left: 4px solid var(--brass); background: var(--desk); font-size: 0.9rem; overflow-wrap: anywhere }
