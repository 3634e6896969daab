.mistake { color: #ff8fd0; }
.remedy { color: var(--mint); }

path { fill: none; stroke-linecap: round; stroke-linejoin: round; }
.trace { stroke: currentColor; stroke-width: 3.5; filter: drop-shadow(0 0 1.5px var(--outline)); }

.emblem { fill: currentColor; stroke: var(--outline); stroke-width: 2.5; }
.emblem.mistake { fill: #b0125f; stroke: white; }
.emblem path { stroke-width: 4; }

.plate { fill: var(--sea); stroke: currentColor; stroke-width: 2.5; }
text { fill: white; font-size: 21px; font-weight: 700; text-anchor: middle; }

.inline { display: inline; width: 1.25em; height: 1.25em; margin-right: 0.25em; vertical-align: -0.27em; }
