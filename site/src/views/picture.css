svg { font-family: var(--font-sans); text-anchor: middle; user-select: none; touch-action: none; }
