.verdict { padding: 0.55rem 0.75rem; border-radius: var(--radius); background: var(--vellum); }
.verdict.resists { background: color-mix(in oklab, var(--loss) 12%, var(--card)); }

.readings { display: grid; gap: 0.5rem; margin: 0; padding: 0; list-style: none; }
.readings small { display: block; padding-inline-start: 1.55rem; color: var(--muted-foreground); }
.other-form span { color: var(--foreground); font: 0.9rem var(--font-heading); overflow-wrap: anywhere; }

.inferences { display: grid; grid-template-columns: fit-content(35%) 1fr; gap: 0.5rem 0.9rem; margin: 0; }
.inferences > div { display: contents; }
dt { color: var(--foreground); font: 1.05rem/1.3 var(--font-heading); overflow-wrap: anywhere; }
dd { margin: 0; }
