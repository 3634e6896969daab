header { display: flex; align-items: center; gap: 0.4rem; }
h2 { margin: 0 auto 0 0; font-size: 1.35rem; }
p { margin: 0.6rem 0 0; }
small { color: var(--muted-foreground); }
b { padding: 0.05rem 0.45rem; border-radius: 1rem; color: var(--outline); }

.arms { background: var(--octopus); }
.sleeves { background: var(--cardigan); }

.beads { display: flex; flex-wrap: wrap; gap: 0.4rem; margin: 0.7rem 0 0.4rem; }

.bead {
  display: grid;
  place-content: center;
  width: 1.5rem;
  height: 1.5rem;
  border-radius: 50%;
  box-shadow: inset -2px -3px 0 #0002;
  font-weight: 800;
}

.bead[aria-current] { box-shadow: 0 0 0 2px var(--linen), 0 0 0 4px var(--outline); }

.deed { padding: 0.45rem 0.7rem; border-radius: 8px; background: #f1e1bf; }
.deed.slip { background: #fbd9d0; }
