ul { margin: -0.25rem -0.45rem; padding: 0; list-style: none; }
small { display: block; color: var(--muted-foreground); }
h3 { margin: 0 0 0.4rem; font-size: 1.05rem; }

.tailor { display: flex; align-items: center; gap: 0.65rem; margin: 0; padding: 0.35rem 0.5rem; border-radius: 8px; line-height: 1.25; transition: background-color 0.3s; }
.tailor[aria-current] { background: #f1e1bf; }

.picks { margin-left: auto; padding: 0.2rem 0.65rem; border-radius: 1rem; font-size: 0.85rem; font-weight: 700; }
.picks.arms { background: var(--octopus); }
.picks.sleeves { background: var(--cardigan); }

.rivals { display: grid; grid-template-columns: repeat(4, 1fr); margin-inline: -0.4rem; }
.rivals button { display: grid; justify-items: center; gap: 0; padding: 0.4rem 0; border-radius: 8px; line-height: 1.25; }
.rivals button:hover { background: #f6ebd3; }
.rivals button[aria-pressed="true"] { background: #f1e1bf; box-shadow: inset 0 0 0 2px #8a683a; }
.rivals small { font-size: 0.72rem; }
.habit { margin-top: 0.4rem; text-align: center; }

@media (forced-colors: active) {
  .tailor[aria-current] { outline: 2px solid Highlight; }
  .rivals button[aria-pressed="true"] { background: Highlight; color: HighlightText; box-shadow: none; }
  .rivals small { color: inherit; }
}
