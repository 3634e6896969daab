.book { width: min(50rem, 100vw - 1rem); max-width: none; background: var(--linen); }

header { display: flex; align-items: center; justify-content: space-between; }
h2 { margin: 0; font-size: 1.6rem; }

.patterns { display: grid; grid-template-columns: repeat(4, 1fr); gap: 0.6rem; }

.entry { display: grid; justify-items: center; gap: 0.1rem; padding: 0.5rem; border-radius: 12px; background: #f4e8cd; }
.entry:hover { background: #eedcb6; }
.entry[aria-current] { box-shadow: inset 0 0 0 2px #8a683a; }
.entry svg { width: 100%; height: auto; margin-bottom: 0.3rem; border-radius: 8px; background: var(--sea); }
.entry path { stroke: var(--thread); stroke-width: 0.7; }
.entry circle { fill: var(--octopus); }

.earned { display: flex; gap: 0.4rem; margin-top: 0.25rem; }
.earned span { display: grid; justify-items: center; min-width: 1.9rem; font-size: 0.72rem; }
.earned i { width: 1.4rem; height: 1.4rem; border: 1.5px dashed #a98c5c; border-radius: 50%; }
.prawn i { color: var(--prawn); }
.crab i { color: var(--crab); }
.cuttlefish i { color: var(--cuttlefish); }

/* The gradient repeats to make a button's four holes. */
.earned .won i {
  padding: 4px;
  border: 1.5px solid var(--outline);
  background:
    radial-gradient(circle, var(--outline) 1.2px, transparent 1.8px) 0 0 / 50% 50% content-box,
    currentColor;
}

.rag-bag { width: 100%; }

@media (max-width: 699px) {
  .patterns { grid-template-columns: repeat(2, 1fr); }
}

@media (forced-colors: active) {
  .entry[aria-current] { background: Highlight; color: HighlightText; box-shadow: none; }
  .entry small { color: inherit; }
  .earned i { forced-color-adjust: none; }
}
