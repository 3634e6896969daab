.sew { color: var(--mint); }
.snip { color: #ffa46b; }

path { fill: none; stroke: currentColor; stroke-width: 3; stroke-linecap: round; }
.patch circle { fill: var(--sea); stroke: currentColor; stroke-width: 2.5; }

.sew .stitches { stroke-width: 4; stroke-dasharray: 7 13; }
.snip .stitches { stroke-dasharray: 0.1 11; opacity: 0.7; }
.proposed .stitches { stroke-width: 7; stroke-dasharray: 8 12; opacity: 1; }

@media (prefers-reduced-motion: no-preference) {
  .proposed .stitches { animation: march 0.8s linear infinite; }
}

@keyframes march { to { stroke-dashoffset: -20; } }
