.marks { pointer-events: none; }
.halo { fill: none; stroke: var(--foreground); stroke-width: 2.5; }

.mark { --tone: var(--muted-foreground); }
.mark.better { --tone: var(--gain); }
.mark.worse { --tone: var(--loss); }
.mark > * { transition: scale 120ms; }
.mark rect { fill: color-mix(in oklab, var(--tone) 12%, var(--card)); stroke: var(--tone); stroke-width: 1.3; }
.mark text { fill: var(--tone); font-size: 14px; font-weight: 700; }
.beside rect { stroke-dasharray: 4 3; }
.aimed > * { scale: 1.35; }
.aimed rect { fill: var(--tone); stroke: none; }
.aimed text { fill: var(--paper); }

.ghost-card rect { fill: var(--foreground); filter: drop-shadow(0 2px 3px #0005); }
.ghost-card text { fill: var(--paper); font: 700 15px var(--font-heading); }

/* A phone draws the whole tree small, so what matters during a drag is enlarged. */
@media (max-width: 40rem) {
  .mark > * { scale: 1.5; }
  .aimed > *, .ghost-card > * { scale: 2; }
  .ghost-card > * { translate: 0 -70px; }
}
