.masthead {
  display: flex;
  flex-wrap: wrap;
  align-items: center;
  gap: 0.25rem 2rem;
  padding: 0.5rem 1.5rem;
  background: var(--background);
  border-bottom: 1px solid var(--border);
}

h1 { display: flex; align-items: center; gap: 0.7rem; margin: 0; font-size: 1.2rem }

.mark {
  padding: 0.1rem 0.45rem;
  border: 2px solid var(--brass);
  border-radius: 3px;
  background: var(--label-card);
  color: var(--ink);
  font-size: 0.9rem;
  white-space: nowrap;
}

.masthead :global([role="tablist"]) { border: 0; box-shadow: none }

.tools { display: flex; align-items: center; gap: 0.25rem; margin-left: auto }

main { max-width: 96rem; margin-inline: auto; padding: 1.25rem 1.5rem 3rem }

@media (width < 44rem) {
  .masthead { padding-inline: 0.75rem }
  main { padding: 0.75rem 0.75rem 2rem }
  .tools { font-size: 0.9rem }
}

@media print {
  .masthead { display: none }
  main { padding: 0 }
}
