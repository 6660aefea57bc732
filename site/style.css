@import "stet/look";

@palette { color: #0b6b7a; gray: warm }

:root {
  --font-heading: "Iowan Old Style", "Palatino Linotype", Georgia, "Liberation Serif", serif;
  --font-size: 15px;
  --radius: 6px;

  --desk: light-dark(#f6f2ea, #181715);
  --steel: light-dark(#27525a, #21434a);
  --steel-dark: light-dark(#1b3c42, #142a2f);
  --brass: #c79f4c;
  --label-card: #fffaf0;
  --ink: #23201a;
  --pin: #c2391f;
}

body { background: var(--desk) }

/* Whatever has a --hue is colored by the drawer that it's in today. */
.tinted {
  --tint: light-dark(oklch(88% 0.075 var(--hue)), oklch(76% 0.085 var(--hue)));
  --tint-edge: oklch(62% 0.1 var(--hue));
}

/* The bottom of the window belongs to the bar that describes what's picked. */
.toasts { --toasts-inset: 4rem 1rem auto auto }
