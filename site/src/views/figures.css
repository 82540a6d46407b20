.figures { display: flex; gap: 0.5rem 2rem; margin: 0; }
.figures > div { display: flex; flex-direction: column; justify-content: space-between; }
dt { color: var(--muted-foreground); font-size: 0.8rem; line-height: 1.2; }
dd { margin: 0; font: 2rem/1.15 var(--font-heading); font-variant-numeric: lining-nums; }
dd small { font-size: 1rem; }
.total dd { color: var(--primary-text); font-weight: 700; }

@media (max-width: 40rem) {
  .figures { gap: 1rem; }
}
