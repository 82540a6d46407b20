.wording { display: inline-flex; align-items: baseline; gap: 0.4rem; font: 1.02rem/1.3 var(--font-heading); overflow-wrap: anywhere; }
.wording b { flex: none; min-width: 1.15rem; border-radius: 1rem; background: var(--ink); color: var(--paper); font: 700 0.72rem/1.15rem var(--font-sans); text-align: center; }

.inference { display: grid; gap: 0.15rem; }
.inference small { color: var(--muted-foreground); font-size: 0.75rem; }
.tied { padding-inline-start: 0.55rem; border-inline-start: 2px dotted var(--ink-line); }
