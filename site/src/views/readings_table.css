.readings-table { display: grid; grid-template-columns: minmax(0, 1fr); gap: 0.6rem; margin-top: 1.1rem; }
h2 { margin: 0; font: 700 1.5rem var(--font-heading); }

.reading { min-width: 6.4rem; padding-block: 0.2rem; }
.reading :global(.wording) { color: var(--ink); font-size: 0.93rem; line-height: 1.2; }
.usual :global(.wording) { color: var(--muted-foreground); }
.usual :global(.wording b) { background: none; color: var(--muted-foreground); }
.gap { color: var(--muted-foreground); font-family: var(--font-heading); }
.gap .badge { font-family: var(--font-sans); }
.readings-table :global(td.wrap) { min-width: 0; padding-inline: 0.5rem; }
