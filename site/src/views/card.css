.card-place { outline: none; cursor: pointer; transition: transform var(--glide); }
.movable { cursor: grab; }
.carried { cursor: grabbing; opacity: 0.4; }

.leaf { fill: var(--card); stroke: var(--ink-line); stroke-width: 1.4; filter: drop-shadow(0 2px 2px #3b2a1230); transition: fill 150ms; }
.lost .leaf { fill: var(--vellum); stroke-dasharray: 5 4; filter: none; }
.inked .leaf { fill: color-mix(in oklab, var(--ink) 13%, var(--card)); stroke: var(--ink); }
.gap .leaf { fill: var(--muted); stroke: var(--border); filter: none; }
.chosen .leaf, .card-place:focus-visible .leaf { stroke: var(--foreground); stroke-width: 3; }

.name { fill: var(--foreground); font: 700 18px var(--font-heading); }
.lost .name { font-size: 21px; font-weight: 400; }
.gap .name { fill: var(--muted-foreground); }
.note { fill: var(--muted-foreground); font-size: 12.5px; }
.inked .note { fill: var(--foreground); font: 13.5px var(--font-heading); }
.inked.lost .note { font-style: italic; }
.narrow-card .note { font: 700 16px var(--font-sans); translate: 0 2px; }
.narrow-card.inked .note { fill: var(--ink); }

.letter circle { fill: var(--ink); }
.letter text { fill: var(--paper); font-size: 12px; font-weight: 700; }

/* A phone draws the whole tree small, so short names are enlarged. */
@media (max-width: 40rem) {
  .short.short .name { font-size: 26px; }
  .short .note { translate: 0 3px; }
}
