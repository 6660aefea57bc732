/* rules/fitting.stet counts on this size of type, and on the padding below. */
.sheet :global(table) { font-size: 10pt }

/* A title on paper has to be whole, so it wraps where a screen's table would cut it short. */
.sheet :global(td) { height: auto; padding-block: 0.2rem; white-space: normal; overflow-wrap: anywhere }

/* On paper the columns follow their words. One that could break anywhere would be squeezed. */
@media print {
  .sheet :global(:is(td, th)) { padding-inline: 8px; overflow-wrap: normal }
  .whole { font-size: calc(var(--percent) * 1%); white-space: nowrap }
  .broken { overflow-wrap: anywhere }
}
