h3 { margin: 1.25rem 0 0.25rem; font: 700 1.15rem var(--font-heading); break-after: avoid }

.sheet :global(table) { font-size: 10pt }

/* A title on paper has to be whole, so it wraps where a screen's table would cut it short. */
.sheet :global(td) { height: auto; padding-block: 0.2rem; white-space: normal; overflow-wrap: anywhere }
