@import "stet/look";

/* The red of a rubricator's ink. */
@palette { color: #a3321f; gray: warm }

:root {
  --font-heading: "Iowan Old Style", "Palatino Linotype", Palatino, "Book Antiqua", Georgia, "Liberation Serif", serif;
  --font-sans: -apple-system, "Segoe UI", Roboto, "Liberation Sans", sans-serif;
  --radius: 6px;

  --paper: light-dark(#fbf8f1, #171412);
  --vellum: light-dark(#f5eddb, #211c17);
  --ink-line: light-dark(#85745a, #9a8b73);
  --gain: light-dark(#1f7040, #6fcf97);
  --loss: light-dark(#a3321f, #f0917f);
  --mixture: light-dark(#7a3f98, #c79be0);
  --glide: 380ms ease;
}

body { background: var(--paper); }

@media (prefers-reduced-motion: reduce) {
  :root { --glide: 0s; }
}

/* The pigments of a passage's wordings, from a to f. */
.ink-0 { --ink: light-dark(#2f5d9e, #86aee8); }
.ink-1 { --ink: light-dark(#9c5f00, #e6ad4e); }
.ink-2 { --ink: light-dark(#7a3f98, #c79be0); }
.ink-3 { --ink: light-dark(#0f7375, #63c7c4); }
.ink-4 { --ink: light-dark(#a83268, #ee8fb8); }
.ink-5 { --ink: light-dark(#5c6b14, #b6c66a); }

.floating-panel.places { width: max-content; max-width: 92vw; }
