.clue { display: flex; flex-direction: column; gap: 0.4rem; padding-bottom: 0.85rem; border-bottom: 1px solid var(--border); font-size: 0.87rem; line-height: 1.35; }
.clue.misplaced { --tone: var(--gain); }
.clue.two-sources { --tone: var(--mixture); }
.clue.clue h2 { display: flex; gap: 0.45rem; font-size: 1.15rem; line-height: 1.2; text-wrap: wrap; }
.clue h2 :global(svg) { flex: none; margin-top: 0.1rem; color: var(--tone); }

.aside { color: var(--muted-foreground); }
.others { --tone: var(--loss); }
.try { flex: none; align-self: start; max-width: 100%; margin-top: 0.1rem; white-space: normal; }
