.tables { display: grid; grid-template-columns: repeat(2, minmax(0, 1fr)); align-items: start; gap: 1rem }

@media (width < 60rem) { .tables { grid-template-columns: minmax(0, 1fr) } }
