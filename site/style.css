@import "stet/look";

@palette { color: #0b6b7a; gray: warm }

:root {
  --font-heading: "Iowan Old Style", "Palatino Linotype", Georgia, "Liberation Serif", serif;
  --font-size: 15px;
  --radius: 6px;

  --desk: #f6f2ea;
  --tray: #e7e1d4;
  --hatching: #0001;
  --pressboard: #6b5836;
  --folder-lightness: 88%;
  --steel: #27525a;
  --steel-dark: #1b3c42;
  --brass: #c79f4c;
  --label-card: #fffaf0;
  --ink: #23201a;
  --pin: #c2391f;
}

@media screen and (prefers-color-scheme: dark) {
  :root {
    --desk: #161513;
    --tray: #26241f;
    --hatching: #fff1;
    --pressboard: #b9a47a;
    --folder-lightness: 77%;
    --pin: #ff8f75;
  }
}

@media screen { :root, body { background: var(--desk) } }

@page { margin: 14mm }

/* Whatever has a --hue is colored by the drawer that it's in today. */
.tinted {
  --tint: oklch(var(--folder-lightness) 0.075 var(--hue));
  --tint-edge: oklch(62% 0.1 var(--hue));
}

/* The bottom of the window belongs to the bar that describes what's picked. */
.toasts { --toasts-inset: 4rem 1rem auto auto }

/* A screen begins with a heading and a sentence or two about how to use it. */
.intro { margin-bottom: 1rem }
.intro h2 { margin: 0 0 0.25rem; font: 700 1.5rem/1.2 var(--font-heading) }
.intro p { max-width: 52rem; margin: 0; color: var(--muted-foreground) }

.panel { padding: 1rem 1.25rem; border: 1px solid var(--border); border-radius: var(--radius); background: var(--background) }

.problem { margin: 0; color: var(--pin); font-weight: 500 }

.panel h3 { margin: 0; font: 700 1.2rem var(--font-heading) }
.panel h3 small { display: inline; margin-left: 0.4rem; color: var(--muted-foreground); font: 0.85rem var(--font-sans) }

/* A table's cell that the page works out, and that can't be edited. */
.worked-out { color: var(--primary-text) }

/* A paper's advice to its reader. */
.points { margin: 0; padding: 0; font-size: 9.5pt; line-height: 1.3 }
.points li { margin: 0 0 0 1.5em; padding: 0 0 0.3em; break-inside: avoid }

.line-of-fields { display: flex; flex-flow: row wrap; align-items: end; gap: 0.5rem 0.75rem; max-width: none }
.line-of-fields label { width: 8.5rem; gap: 0.15rem; font-size: 0.85rem }
.line-of-fields > button { align-self: end }

