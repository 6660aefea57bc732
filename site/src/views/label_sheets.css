h3 { margin: 1.25rem 0 0.5rem; font-size: 0.95rem; break-after: avoid }

.cut-outs {
  display: grid;
  grid-template-columns: repeat(auto-fill, minmax(min(var(--width), 100%), 1fr));
  gap: 2mm;
  margin: 0;
  padding: 0;
  list-style: none;
}

li {
  display: grid;
  align-content: center;
  gap: 1mm;
  margin: 0;
  padding: 2mm;
  border: 1px dashed #777;
  text-align: center;
  overflow-wrap: anywhere;
  break-inside: avoid;
}

strong { font-family: var(--font-heading); line-height: 1.15 }

/* A word that's broken across lines would read as two, so the type shrinks until the widest fits. */
.large strong, .tabs strong { font-size: clamp(7pt, (var(--width) - 5mm) / var(--widest-word), var(--size)) }

small { color: #444; font-size: 8pt }

.large { --width: 55mm }
.large li { min-height: 32mm }
.large strong { --size: 30pt }
.large strong.long { --size: 13pt }
.large small { font-size: 9pt; letter-spacing: 0.08em; text-transform: uppercase }

.tabs { --width: 40mm }
.tabs strong { --size: 16pt }
.tabs strong.long { --size: 10pt }

.folders { --width: 55mm }
.folders li { min-height: 16mm; text-align: start }
.folders strong { font-size: 12pt }
