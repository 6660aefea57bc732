.chooser { display: grid; gap: 0.5rem }
.chooser p { margin: 0; color: var(--muted-foreground); font-size: 0.85rem }
.chooser label { gap: 0.15rem; margin-block: 0.25rem }

.choice {
  display: grid;
  justify-content: stretch;
  gap: 0.1rem;
  height: auto;
  padding: 0.65rem 0.9rem;
  border: 1px solid var(--border);
  background: var(--background);
  text-align: start;
  white-space: normal;
}

.choice small { color: var(--muted-foreground); font-weight: normal }
.choice[aria-pressed="true"] { border-color: var(--primary); box-shadow: inset 5px 0 var(--primary) }

.paper { --background: white; background: white; color: black }
.paper h2 { margin: 0 0 0.5rem; font: 700 1.5rem var(--font-heading) }

@media screen {
  .print-room { display: grid; justify-content: center; align-items: start; gap: 1.5rem; grid-template-columns: minmax(0, 1fr) }
  .paper { min-height: 60vh; padding: clamp(0.75rem, 4vw, 14mm); box-shadow: 0 2px 14px #0003 }
}

@media screen and (width >= 60rem) {
  .print-room { grid-template-columns: 17rem minmax(0, 210mm) }
  .chooser { position: sticky; top: 1rem }
}

@media print { .chooser { display: none } }
