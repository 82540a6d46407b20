.toolbar { --gap: 0.3rem; }

@media (max-width: 30rem) {
  .toolbar { --gap: 0; flex: 1; flex-wrap: nowrap; justify-content: space-between; }
  .toolbar > :global(button:not(.icon)) { padding-inline: 0.5rem; font-size: 0.82rem; }
}
