.strip { padding: 0.6rem 0.9rem 0.6rem; border-top: 1px solid var(--border); }
p { margin: 0 0.2rem 0.2rem; color: var(--muted-foreground); font-size: 0.8rem; }
b { color: var(--loss); }

.tiles { --rows: 3; --row-height: 1.8125rem; --row-gap: 4px; }

.tile { width: 1.8rem; min-height: 0; padding: 0; border: 1px solid var(--border); border-radius: 4px; background: var(--card); font-size: 0.85rem; text-align: center; transition: background-color 150ms; }
.tile.resists { border-color: var(--loss); background: color-mix(in oklab, var(--loss) 14%, var(--card)); color: var(--loss); font-weight: 700; }
.dense { --rows: 6; --row-height: 0.875rem; --row-gap: 2px; padding: 2px; }
.dense .tile { width: 0.85rem; border-radius: 2px; font-size: 0; }
.dense .tile.resists { background: color-mix(in oklab, var(--loss) 45%, var(--card)); }
.tiles .tile.gained { border-color: var(--gain); background: var(--gain); color: var(--paper); }
.tiles .tile.lost { border-color: var(--loss); background: var(--loss); color: var(--paper); font-weight: 700; }
.tile[aria-pressed="true"] { outline: 2px solid var(--foreground); outline-offset: 1px; }
.dense .tile[aria-pressed="true"] { outline-offset: 0; }
