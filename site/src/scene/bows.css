.bows { fill: #cfe0ff; stroke: var(--outline); stroke-width: 2.2; stroke-linejoin: round; }
