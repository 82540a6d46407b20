.preview { position: absolute; inset: 0; z-index: 2; display: flex; flex-direction: column; gap: 0.8rem; margin: 0; padding: 1.1rem; overflow: hidden; border-radius: var(--radius); background: var(--card); }
h2 { margin: 0; font: 700 1.35rem/1.2 var(--font-heading); }
p { margin: 0; }
.sum { font-size: 1.1rem; }

.gained { --tone: var(--gain); }
.lost { --tone: var(--loss); }
.gained, .lost { padding-inline-start: 0.7rem; border-inline-start: 3px solid var(--tone); }
h3 { margin: 0; color: var(--tone); font: 600 0.9rem/1.6 var(--font-sans); }
ul { margin: 0; padding: 0; list-style: none; }
li { margin: 0; overflow: hidden; font: 1.02rem/1.5 var(--font-heading); text-overflow: ellipsis; white-space: nowrap; }
small { display: inline-block; min-width: 3.2rem; color: var(--muted-foreground); font: 0.75rem var(--font-sans); }
