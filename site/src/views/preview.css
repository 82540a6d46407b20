.preview { position: absolute; inset: 0; z-index: 2; display: flex; flex-direction: column; gap: 0.8rem; margin: 0; padding: 1.1rem; overflow: hidden; border-radius: var(--radius); background: var(--card); }
h2 { margin: 0; font: 700 1.35rem/1.2 var(--font-heading); }
p { margin: 0; }
.sum { font-size: 1.1rem; }

.gained { --tone: var(--gain); }
.lost { --tone: var(--loss); }
.gained, .lost { padding-inline-start: 0.7rem; border-inline-start: 3px solid var(--tone); }
h3 { margin: 0; color: var(--tone); font: 600 0.9rem/1.6 var(--font-sans); }
ul { margin: 0; padding: 0; list-style: none; }
li { margin: 0; overflow: hidden; font: 1.02rem/1.5 var(--font-heading); text-overflow: ellipsis; white-space: nowrap; }
small { display: inline-block; min-width: 3.2rem; color: var(--muted-foreground); font: 0.75rem var(--font-sans); }

/* A short window must still have room for both lists. */
@media (max-height: 48rem) {
  li { font-size: 0.92rem; line-height: 1.15; }
}

/* On a narrow screen the panel is out of sight, so the preview rises from the window's bottom. */
@media (max-width: 60rem) {
  .preview { position: fixed; inset: auto 0 0; z-index: 20; max-height: 30dvh; gap: 0.4rem; padding: 0.7rem 1rem; box-shadow: 0 -4px 18px #0004; pointer-events: none; }
  h2 { font-size: 1.1rem; }
  .sum { font-size: 1rem; }
  ul, .more { display: none; }
}
