.portrait {
  flex: none;
  width: 2.6rem;
  height: 2.6rem;
  stroke: var(--outline);
  stroke-width: 1.4;
  stroke-linecap: round;
  stroke-linejoin: round;
}

.prawn { fill: var(--prawn); }
.crab { fill: var(--crab); }
.cuttlefish { fill: var(--cuttlefish); }
.friend { fill: var(--gold); }

.frill { fill: #c5ebe4; }
.line { fill: none; }
.white { fill: white; }
.pupil { fill: var(--outline); }
