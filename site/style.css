@import "stet/look";

/* The red of a rubricator's ink. */
@palette { color: #a3321f; gray: warm }

:root {
  --font-heading: "Iowan Old Style", "Palatino Linotype", Palatino, "Book Antiqua", Georgia, "Liberation Serif", serif;
  --font-sans: -apple-system, "Segoe UI", Roboto, "Liberation Sans", sans-serif;
  --radius: 6px;

  --paper: light-dark(#fbf8f1, #171412);
  --vellum: light-dark(#f5eddb, #211c17);
  --ink-line: light-dark(#85745a, #9a8b73);
  --glide: 380ms ease;
}

body { background: var(--paper); }

@media (prefers-reduced-motion: reduce) {
  :root { --glide: 0s; }
}
