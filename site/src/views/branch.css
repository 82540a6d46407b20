.line { fill: none; stroke: var(--ink-line); stroke-width: 1.6; transition: d var(--glide), stroke 150ms; }
.inked .line { stroke: var(--ink); stroke-width: 2.4; }
.certain .line { stroke: var(--loss); stroke-width: 3; }
.possible .line { stroke: var(--loss); stroke-width: 2; stroke-dasharray: 2 5; stroke-linecap: round; }
.carried { opacity: 0.3; }

.label { transition: transform var(--glide); }
.label rect { fill: var(--card); stroke: var(--ink-line); }
.label text { fill: var(--foreground); font-size: 13px; font-weight: 600; }
.certain rect { fill: var(--loss); stroke: var(--loss); }
.certain text { fill: var(--paper); }
.possible rect { stroke: var(--loss); }
.possible text { fill: var(--loss); }

@media (max-width: 40rem) {
  .label > * { scale: 1.45; }
}
