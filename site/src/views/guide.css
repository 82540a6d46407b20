.guide { width: min(38rem, 100vw - 1.5rem); max-width: none; }
h2 { outline: none; font: 700 1.5rem var(--font-heading); }
h3 { margin: 1rem 0 0; font: 700 1.1rem var(--font-heading); }
h3 + p { margin-top: 0.2rem; }
