.overview { display: grid; grid-template-columns: 19rem minmax(0, 1fr); gap: 0.6rem 2rem; margin-bottom: 1.25rem; padding-bottom: 0.7rem }

h2 { margin: 0 0 0.5rem; font: 700 1.75rem/1.1 var(--font-heading) }
.story p { margin: 0 0 0.4rem }

.link { display: inline; white-space: normal; overflow-wrap: anywhere; text-align: start }

.note { grid-column: 1 / -1; margin: 0; padding: 0.5rem 0 0; border: 0; border-top: 1px solid var(--border); border-radius: 0; font-size: 0.9rem }
summary::after { flex: none }
summary { padding: 0; font-weight: normal }
ul { max-height: 12rem; margin: 0.4rem 0 0; overflow: auto }

@media (width < 60rem) { .overview { grid-template-columns: minmax(0, 1fr) } }
