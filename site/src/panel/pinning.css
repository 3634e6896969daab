.ribbon-row { display: flex; align-items: center; justify-content: space-between; gap: 0.4rem; width: 100%; }
.ribbon-row button { min-width: 8.5rem; }

.count { position: relative; font-weight: 700; }

small { width: 100%; color: var(--muted-foreground); font-size: 0.8rem; }
