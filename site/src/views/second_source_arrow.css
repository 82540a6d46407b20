.second-link, text { pointer-events: none; }
path { fill: none; stroke: var(--mixture); stroke-width: 2.6; }
polygon { fill: var(--mixture); }
text { fill: var(--mixture); stroke: var(--vellum); stroke-width: 5; paint-order: stroke; font: 700 12px var(--font-sans); }

.borrowed path { stroke-width: 4.5; }
.uncertain path { stroke-width: 3; stroke-dasharray: 1 6; stroke-linecap: round; }
.unused path { stroke-width: 1.6; opacity: 0.55; }
