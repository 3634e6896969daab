.chain path { fill: none; stroke: var(--mint); stroke-linecap: round; filter: drop-shadow(0 0 1.5px var(--outline)); }
.chain .link { stroke-width: 13; stroke-dasharray: 0.1 18; }
.chain .back { stroke-width: 8; stroke-dasharray: 0.1 18; }

.order circle { fill: var(--sea); stroke: var(--mint); stroke-width: 3; }
.order text { fill: white; font-size: 20px; font-weight: 700; text-anchor: middle; }

.triangle { fill: #ff9a3c; stroke: var(--outline); stroke-width: 3.5; stroke-linejoin: round; }
.crowd { filter: drop-shadow(0 0 2px white); }

.inline { display: inline; width: 1.25em; height: 1.25em; margin-right: 0.25em; vertical-align: -0.27em; }
