.whole-rows { min-width: 0; }
.shown-rows { max-height: calc(var(--rows) * (var(--row-height) + var(--row-gap)) + var(--row-gap)); overflow-y: auto; scroll-snap-type: y mandatory; scroll-padding: var(--row-gap); }
.all-rows { display: flex; flex-wrap: wrap; gap: var(--row-gap); padding: var(--row-gap); }
.all-rows > :global(button) { height: var(--row-height); scroll-snap-align: start; }

.more-rows { display: flex; align-items: center; gap: 0.25rem; padding-inline: var(--row-gap); color: var(--muted-foreground); font-size: 0.75rem; }
