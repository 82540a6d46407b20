.suggested-arrow { pointer-events: none; }
path { fill: none; stroke: var(--mixture); stroke-width: 2; stroke-dasharray: 7 5; }
polygon { fill: var(--mixture); }
text { fill: var(--mixture); stroke: var(--vellum); stroke-width: 5; paint-order: stroke; font: italic 15px var(--font-heading); }
