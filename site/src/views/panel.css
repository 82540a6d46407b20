.panel { position: relative; display: flex; flex-direction: column; min-height: 0; border: 1px solid var(--border); border-radius: var(--radius); background: var(--card); font-size: 0.9rem; }
.panel > :global([role="tablist"]) { flex: none; padding: 0.3rem 1.1rem 0; }

.body { display: flex; flex: 1; flex-direction: column; gap: 0.7rem; min-height: 0; margin: 0; padding: 0.9rem 1.1rem 1.1rem; overflow-y: auto; }
.body > :global(*) { flex: none; }
.body :global(p) { margin: 0; }
.body :global(h3) { margin: 0.6rem 0 0; color: var(--muted-foreground); font: 600 0.72rem var(--font-sans); letter-spacing: 0.05em; text-transform: uppercase; text-wrap: wrap; }
.body :global(.panel-title) { display: flex; align-items: center; }
.body :global(.panel-title h2) { flex: 1; }
.body :global(h2) { margin: 0; font: 700 1.5rem var(--font-heading); overflow-wrap: anywhere; }
