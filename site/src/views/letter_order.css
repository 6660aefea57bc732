.letters { display: grid; grid-template-columns: repeat(auto-fill, minmax(4.9rem, 1fr)); gap: 0.35rem }

.letters :global(li) {
  gap: 0;
  padding: 0.1rem 0;
  border: 1px solid var(--brass);
  border-radius: 4px;
  background: var(--card);
}

.letter { font: 1.1rem var(--font-heading); white-space: nowrap }

.lacking { padding: 0.6rem 0.8rem; border-left: 4px solid var(--brass); background: var(--desk) }
.lacking p { margin: 0 0 0.4rem }

textarea { font: 1.2rem/1.6 var(--font-heading); word-spacing: 0.3em }
