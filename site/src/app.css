.desk { max-width: 110rem; margin: 0 auto; padding: 0 1.25rem 3rem; }

.masthead { display: flex; flex-wrap: wrap; align-items: center; justify-content: space-between; gap: 0.5rem 1rem; padding: 0.8rem 0; }
.masthead hgroup { display: flex; flex-wrap: wrap; align-items: baseline; gap: 0 1rem; min-width: 0; }
h1 { margin: 0; font-size: 1.6rem; font-weight: 400; }
h1::first-letter { color: var(--primary-text); font-size: 1.35em; font-weight: 700; }
.masthead p { margin: 0; font: italic 1.1rem var(--font-heading); overflow-wrap: anywhere; }

main { padding: 0; }
.unreadable { margin-bottom: 0.8rem; }

.bench { display: grid; grid-template-columns: minmax(0, 1fr) clamp(22rem, 28vw, 26rem); gap: 1rem; height: max(34rem, 100dvh - 7rem); }

.stage { display: flex; flex-direction: column; min-height: 0; border: 1px solid var(--border); border-radius: var(--radius); background: var(--vellum); }
.stage-top { display: flex; flex-wrap: wrap; justify-content: space-between; align-items: start; gap: 0.5rem 2rem; padding: 0.9rem 1.1rem 0; }
.hint { flex: 1 1 16rem; max-width: 24rem; margin: 0; color: var(--muted-foreground); font-size: 0.85rem; line-height: 1.35; }
.hint b { display: block; color: var(--foreground); }
.frame { position: relative; flex: 1; min-height: 0; }

@media (max-width: 60rem) {
  .desk { padding-inline: 0.6rem; }
  h1 { font-size: 1.3rem; }
  .bench { grid-template-columns: minmax(0, 1fr); height: auto; }
  .frame { flex: none; height: min(75vw, 34rem); }
}
