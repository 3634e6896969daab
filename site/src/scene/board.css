.board { position: relative; container-type: inline-size; user-select: none; }
.board > svg { display: block; width: 100%; height: auto; }

/* One unit of the drawing, so that the buttons grow and shrink with it. */
.board > * { --unit: 0.1cqw; }
.board.upright > * { --unit: calc(100cqw / 560); }

.peg {
  position: absolute;
  display: grid;
  justify-content: center;
  min-height: 0;
  padding: 0;
  border-radius: calc(18 * var(--unit));
  background: none;
  color: var(--outline);
  font-weight: 700;
  line-height: 1;
  cursor: pointer;
  opacity: 1;
  -webkit-tap-highlight-color: transparent;
}

.peg[aria-disabled="true"] { cursor: default; pointer-events: auto; }
.peg:focus-visible { outline: 2px solid white; outline-offset: 0; }

.peg.arms {
  width: calc(66 * var(--unit));
  height: calc(76 * var(--unit));
  align-content: center;
  translate: -50% -60%;
}

.peg.sleeves {
  width: calc(78 * var(--unit));
  height: calc(100 * var(--unit));
  align-content: start;
  padding-top: calc(44 * var(--unit));
  translate: -50% calc(-16 * var(--unit));
}

.tag {
  display: grid;
  place-content: center;
  border: calc(2.5 * var(--unit)) solid var(--outline);
  transition: background-color 0.3s, color 0.3s, box-shadow 0.3s, scale 0.15s;
}

.arms .tag {
  width: calc(44 * var(--unit));
  height: calc(44 * var(--unit));
  border-radius: 50%;
  background: var(--octopus);
  font-size: calc(22 * var(--unit));
}

.sleeves .tag {
  padding: 0.3em 0.45em;
  border-radius: 0.5em;
  background: #173947;
  color: var(--foam);
  font-size: max(10px, 15 * var(--unit));
}

.upright .peg.sleeves { width: calc(45 * var(--unit)); height: calc(130 * var(--unit)); }
.upright .sleeves .tag { padding: 0.45em 0.2em; font-size: calc(17 * var(--unit)); writing-mode: vertical-rl; }

.peg.paired .tag { background: var(--gold); color: var(--outline); }
.peg.left-over .tag { border: calc(2.5 * var(--unit)) dashed white; background: var(--sea); color: white; }
.peg.visited .tag { background: #8f231b; color: #ffd9d2; }
.peg.tip .tag { background: var(--yarn); color: var(--outline); box-shadow: 0 0 0 calc(5 * var(--unit)) #ff655766; }

.peg.offered .tag {
  background: white;
  color: var(--outline);
  box-shadow: 0 0 0 calc(3 * var(--unit)) white, 0 0 calc(20 * var(--unit)) calc(5 * var(--unit)) #bff6ffaa;
}

.peg[aria-pressed="true"] .tag {
  background: var(--mint);
  color: var(--outline);
  box-shadow: 0 0 0 calc(5 * var(--unit)) #7df0b488;
}

.peg.offered:hover .tag { scale: 1.12; }

.remark {
  position: absolute;
  top: calc(26 * var(--unit));
  left: calc(50% + 104 * var(--unit));
  margin: 0 4px 0 0;
  padding: 0.5em 0.85em;
  border-radius: 1.1em 1.1em 1.1em 0.15em;
  background: var(--foam);
  color: var(--outline);
  font: italic calc(20 * var(--unit)) / 1.2 var(--font-heading);
  transform-origin: bottom left;
}

/* Forced colors would take away the dark water that the drawing is made for, and light nothing. So
   the board brings its own water, and only what can be chosen has a pale tag. */
@media (forced-colors: active) {
  .board { forced-color-adjust: none; border-radius: 12px; background: var(--sea); }
  .peg { border-color: transparent; }
  .peg .tag { border-color: var(--thread); }
  .arms .tag { background: #173947; color: var(--foam); }
}

@media (prefers-reduced-motion: no-preference) {
  .remark { animation: speak 0.3s ease-out; }
}

@keyframes speak { from { scale: 0.6; opacity: 0; } }
