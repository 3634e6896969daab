path { fill: none; stroke-linecap: round; }

.fit { stroke: var(--thread); stroke-width: 2.2; }
