path { fill: none; stroke-linecap: round; }

.fit { stroke: var(--thread); stroke-width: 2.2; transition: stroke 0.2s, stroke-width 0.2s, opacity 0.5s; }
.fit.passed { opacity: 0.14; }
.fit.inspected { stroke: #9fe8ff; stroke-width: 4.5; }
.fit.next { stroke: white; stroke-width: 4; }

.strand .edge { stroke: #6e1712; stroke-width: 10; }
.strand .core { stroke: var(--yarn); stroke-width: 7; }
.strand .twist { stroke: #ffc2b5; stroke-width: 2.5; stroke-dasharray: 4 9; }

.gold { stroke: var(--gold); stroke-width: 9; filter: drop-shadow(0 0 7px #ffd45e88); }

.ball { stroke: #8f231b; stroke-width: 2.2; }
.ball circle { fill: var(--yarn); }

@media (forced-colors: active) {
  .fit { stroke: #a9d3d8; }
  .fit.passed { opacity: 0.55; stroke-dasharray: 3 6; }
}

@media (prefers-reduced-motion: no-preference) {
  .strand .edge, .strand .core { stroke-dasharray: 1 2; animation: unwind 0.5s ease-out; }
  .strand .twist { animation: appear 0.3s 0.4s backwards; }
  .gold path { stroke-dasharray: 1 2; animation: unwind 0.6s ease-out backwards; }
  .ball { transition: rotate 0.6s, scale 0.6s; }
}

@keyframes unwind { from { stroke-dashoffset: 1; } }
@keyframes appear { from { opacity: 0; } }
