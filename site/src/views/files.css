.panel :global(.worked-out) { color: var(--primary-text) }
