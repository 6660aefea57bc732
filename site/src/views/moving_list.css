h3 { margin: 1.25rem 0 0.25rem; font: 700 1.15rem var(--font-heading); break-after: avoid }
h4 { margin: 0.6rem 0 0.25rem; font-size: 0.95rem; break-after: avoid }

/* A trip is drawn only while it's near the screen, so its margins are kept inside it. */
.trip { display: flow-root }
.trip p { margin: 0.5rem 0 0 }
.by-hand { break-after: avoid }
.finishes { font-weight: 600; break-before: avoid }
