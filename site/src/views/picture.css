svg { font-family: var(--font-sans); text-anchor: middle; user-select: none; }

.line { fill: none; stroke: var(--ink-line); stroke-width: 1.6; transition: d var(--glide); }

.label { transition: transform var(--glide); }
.label rect { fill: var(--card); stroke: var(--ink-line); }
.label text { fill: var(--foreground); font-size: 12.5px; font-weight: 600; }
