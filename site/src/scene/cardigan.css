.seam { fill: none; stroke: var(--outline); stroke-width: 41; }
.wool { fill: none; stroke-width: 36; }

.cuff rect { stroke: var(--outline); stroke-width: 2.5; }
.cuff path { stroke: #0004; stroke-width: 2; stroke-linecap: round; }
.cuff ellipse { fill: var(--outline); opacity: 0.75; }

.body { stroke: var(--outline); stroke-width: 2.5; stroke-linejoin: round; }
.body .lining { fill: #8a683a; }
.body .band { fill: var(--cardigan); stroke: #8a683a; stroke-width: 1.5; }
.body circle { fill: #7a3f2a; stroke: none; }
