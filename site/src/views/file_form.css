form label.title { flex: 1 1 16rem }

p { flex-basis: 100%; margin: 0 }
.news { color: var(--primary-text) }
.news:empty { position: absolute }
