.card-place { transition: transform var(--glide); }

.leaf { fill: var(--card); stroke: var(--ink-line); stroke-width: 1.4; filter: drop-shadow(0 2px 2px #3b2a1230); }
.lost .leaf { fill: var(--vellum); stroke-dasharray: 5 4; filter: none; }

.name { fill: var(--foreground); font: 700 19px var(--font-heading); }
.lost .name { font-size: 22px; font-weight: 400; }
.note { fill: var(--muted-foreground); font-size: 11.5px; }
