header { display: flex; align-items: center; gap: 0.4rem; }
h2 { margin: 0 auto 0 0; font-size: 1.35rem; }
p { margin: 0.6rem 0 0; }
small { color: var(--muted-foreground); }
b { color: var(--outline); white-space: nowrap; }

.arms { fill: var(--octopus); }
.sleeves { fill: var(--cardigan); }

.shape { stroke: var(--outline); stroke-width: 1.2; stroke-linejoin: round; }
.key .shape { display: inline; width: 1rem; height: 1rem; margin-right: 0.2rem; vertical-align: -0.2rem; }

.beads { display: flex; flex-wrap: wrap; gap: 0.4rem; margin: 0.7rem 0 0.4rem; }

.bead {
  display: grid;
  place-items: center;
  width: 1.5rem;
  height: 1.5rem;
  border-radius: 50%;
  font-weight: 800;
  line-height: 1;
}

.bead > * { grid-area: 1 / 1; }
.bead .shape { width: 100%; height: 100%; }

.bead[aria-current] { box-shadow: 0 0 0 2px var(--linen), 0 0 0 4px var(--outline); }

.deed { padding: 0.45rem 0.7rem; border-radius: 8px; background: #f1e1bf; }
.deed.slip { background: #fbd9d0; }
.remedy { display: block; margin-top: 0.2rem; }

.prop { position: absolute; top: 0; width: 1px; visibility: hidden; }

@media (forced-colors: active) {
  .bead { forced-color-adjust: none; border-color: transparent; background: none; color: var(--outline); }
  .bead[aria-current] { box-shadow: 0 0 0 2px Canvas, 0 0 0 4px CanvasText; }
  .bead:focus-visible { outline-color: CanvasText; outline-offset: 5px; }
}
