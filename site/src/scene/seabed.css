svg { position: fixed; inset: 0; z-index: -1; width: 100%; height: 100%; pointer-events: none; }

.frond { fill: #14524f; }
.sand { fill: #082731; }
circle { fill: #ffffff0d; stroke: #ffffff2e; stroke-width: 1.5; }

@media (forced-colors: active) {
  svg { display: none; }
}
