h3 { margin: 0.6rem 0 0.2rem; font-size: 0.95rem; break-after: avoid }
