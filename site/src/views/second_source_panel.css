.actions { display: flex; flex-wrap: wrap; gap: 0.35rem; }
.offer { justify-content: space-between; gap: 1rem; }
.no-room { color: var(--muted-foreground); }

.passages { display: grid; grid-template-columns: 4.6rem 1fr; align-items: baseline; }
.passages > span { color: var(--tone); font-weight: 600; }
.certain { --tone: var(--mixture); }
.uncertain { --tone: var(--muted-foreground); }
