.skin { fill: var(--octopus); stroke: var(--outline); stroke-width: 2.5; stroke-linejoin: round; }
.mantle { fill: var(--octopus); }
.sucker { fill: #eddffc; }
.worn { stroke: var(--outline); stroke-width: 2.5; stroke-linejoin: round; animation: pull-on 0.6s 0.2s backwards; }
.shine { fill: none; stroke: #fff6; stroke-width: 7; stroke-linecap: round; }
.freckles { stroke: #9673d4; stroke-width: 9; stroke-linecap: round; }
.cheek { fill: #f59cc4; }
.pupil { fill: var(--outline); transition: translate 0.4s; }
.mouth { fill: none; stroke: var(--outline); stroke-width: 3.5; stroke-linecap: round; }

@media (prefers-reduced-motion: no-preference) {
  .eye { animation: blink 6s infinite; }
}

@keyframes blink {
  0%, 95%, 100% { scale: 1; }
  97.5% { scale: 1 0.08; }
}

@keyframes pull-on { from { opacity: 0; } }
