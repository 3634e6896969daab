.pinned path { fill: none; }
.hem { stroke: #cfe0ff; stroke-width: 18; }
.satin { stroke: #2f55c4; stroke-width: 13; }
