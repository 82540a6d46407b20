.table-dialog { width: min(46rem, 100vw - 1.5rem); max-width: none; }
h2 { font: 700 1.5rem var(--font-heading); }
form { gap: 0.7rem; max-width: none; }
label[for] { margin-bottom: -0.4rem; }
textarea { width: 100%; height: 11rem; field-sizing: fixed; font: 0.82rem/1.5 ui-monospace, "Liberation Mono", monospace; white-space: pre; text-overflow: clip; }
.row { column-gap: 1.25rem; }
small { color: var(--muted-foreground); }
.check { display: grid; gap: 0.4rem; }
.check:empty { display: none; }
.check p { margin: 0; overflow-wrap: anywhere; }
