.kin { color: var(--muted-foreground); }
.actions { display: flex; flex-wrap: wrap; gap: 0.35rem; }
.place { justify-content: space-between; gap: 1rem; }
