dl { display: flex; gap: 0.5rem 2rem; margin: 0; }
dl > div { display: flex; flex-direction: column; justify-content: space-between; }
dt { color: var(--muted-foreground); font-size: 0.8rem; line-height: 1.2; }
dd { margin: 0; font: 2rem/1.15 var(--font-heading); font-variant-numeric: lining-nums; }
dd small { font-size: 1rem; }
.total dd { color: var(--primary-text); font-weight: 700; }
.loose-note { margin: 0.1rem 0 0; color: var(--primary-text); font-size: 0.8rem; font-weight: 600; }

@media (max-width: 40rem) {
  dl { gap: 1rem; }
}
