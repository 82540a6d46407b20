.text { margin: 0; padding: 0; list-style: none; }
li { display: grid; grid-template-columns: 3.6rem 1fr; align-items: baseline; gap: 0.5rem; margin: 0; padding: 0.15rem 0; }
.link { justify-content: start; color: var(--muted-foreground); font-size: 0.75rem; text-align: start; white-space: normal; overflow-wrap: anywhere; }

.words { font-family: var(--font-heading); font-size: 1.02rem; overflow-wrap: anywhere; }
.gap { color: var(--muted-foreground); }
small { font-size: 0.72rem; }
.changed { color: var(--loss); }
