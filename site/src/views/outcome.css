.last-move { display: grid; flex: none; gap: 0.35rem; margin: 0; padding: 0.6rem 0.7rem 0.8rem 1.1rem; border-top: 1px solid var(--border); background: var(--paper); border-radius: 0 0 var(--radius) var(--radius); }
.last-move header { display: flex; align-items: center; justify-content: space-between; }
.last-move p { margin: 0; }
.last-move > div { display: grid; grid-template-columns: 3.4rem 1fr; align-items: baseline; }

.gained { --tone: var(--gain); }
.lost { --tone: var(--loss); }
.gained > span, .lost > span { color: var(--tone); font-weight: 600; }

.totals { white-space: nowrap; }
.difference { color: var(--muted-foreground); font-variant-numeric: tabular-nums; }
.difference.better { color: var(--gain); }
.difference.worse { color: var(--loss); }

.chips { --rows: 3; --row-height: 1.375rem; --row-gap: 3px; min-width: 0; margin: -3px; }
.chips small { color: var(--muted-foreground); }
.chips button { display: block; width: auto; max-width: 100%; min-height: 0; padding: 0 0.5rem; overflow: hidden; text-overflow: ellipsis; white-space: nowrap; border-radius: 1rem; background: color-mix(in oklab, var(--tone, var(--ink-line)) 14%, var(--card)); font-size: 0.78rem; }
.chips button:hover, .chips button[aria-pressed="true"] { background: var(--tone, var(--foreground)); color: var(--paper); }
