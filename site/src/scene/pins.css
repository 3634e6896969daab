.pinned path { fill: none; }
.hem { stroke: #cfe0ff; stroke-width: 18; }
.satin { stroke: #2f55c4; stroke-width: 13; }

.bows { fill: #cfe0ff; stroke: var(--outline); stroke-width: 2.2; stroke-linejoin: round; }
