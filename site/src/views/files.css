/* On a phone the table scrolls sideways, so that its titles aren't cut to a few letters. */
.panel :global(table) { min-width: 54rem }
