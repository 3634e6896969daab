.falling { stroke: var(--outline); stroke-width: 2.5; stroke-linecap: round; }

@media (prefers-reduced-motion: no-preference) {
  .falling { animation: sink 2.2s ease-in; }
}

@keyframes sink {
  80% { opacity: 1; }
  to { translate: 0 790px; rotate: 400deg; opacity: 0; }
}
