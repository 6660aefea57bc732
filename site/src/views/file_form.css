form { display: flex; flex-flow: row wrap; align-items: end; gap: 0.5rem 0.75rem; max-width: none }

label { width: 8.5rem; gap: 0.15rem; font-size: 0.85rem }
label.title { flex: 1 1 16rem }

form > button { align-self: end }

p { flex-basis: 100%; margin: 0 }
.news { color: var(--primary-text) }
.news:empty { position: absolute }
