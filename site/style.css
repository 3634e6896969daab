@import "stet/look";

@palette { color: #b8372f; gray: warm }

:root {
  --font-heading: "Iowan Old Style", "Palatino Linotype", Palatino, Georgia, "Liberation Serif", serif;
  --font-size: 0.9375rem;
  --radius: 10px;

  --sea: #0c3440;
  --foam: #e9f6f4;
  --outline: #14202e;
  --octopus: #b394ea;
  --thread: #7fb4ba;
  --yarn: #ff6557;
  --gold: #ffd45e;
  --mint: #7df0b4;
  --cardigan: #d6b173;
  --prawn: #ffb0b0;
  --crab: #f07a4e;
  --cuttlefish: #5fbfb2;
  --linen: #fbf4e6;
}

body {
  min-height: 100dvh;
  background: radial-gradient(120% 90% at 38% -10%, #1f7180, #11485a 45%, var(--sea) 80%) var(--sea);
}

.shop { isolation: isolate; max-width: 100rem; margin: 0 auto; padding: 0 1.25rem 1rem; background: none; }

h1, h2, h3 { font-family: var(--font-heading); letter-spacing: 0; }

.masthead { display: flex; align-items: center; gap: 0.5rem; height: 4rem; color: var(--foam); }
.masthead h1 { margin: 0 auto 0 0; font-size: clamp(1.15rem, 5vw, 1.9rem); font-style: italic; white-space: nowrap; }
.masthead p { margin: 0 0.5rem; font: italic 1.2rem var(--font-heading); }

/* The board is as large as it can be without making the page scroll. */
main {
  display: grid;
  grid-template-columns: minmax(0, max(40rem, (100dvh - 5rem) * 1000 / 790)) 22.5rem;
  justify-content: space-evenly;
  align-items: start;
  gap: 1.25rem;
}

.counter { display: grid; gap: 0.75rem; }

/* Each card is a label that's stitched on. */
.counter > section {
  padding: 1rem 1.2rem;
  border-radius: 12px;
  outline: 1.5px dashed #c9ad7d;
  outline-offset: -6px;
  background: var(--linen);
  box-shadow: 0 6px 18px #0004;
}

/* Any message of Stet's own is outside the shop, and keeps its own colors. */
:where(.shop) button:not(.plain, .primary, .danger, .ghost) { background: #eedcb6; }
:where(.shop) button:not(.plain, .primary, .danger, .ghost, :disabled):hover { background: #e6ce9d; }

dialog.confirm { background: var(--linen); }

.tools { display: flex; flex-wrap: wrap; gap: 0.4rem; margin-top: 0.6rem; outline: none; }
.tools > .whole { width: 100%; }
.tools > button { flex: 1 1 auto; padding-inline: 0.6rem; }

@media (max-width: 999px) {
  .shop { padding-inline: 0.5rem; }
  .masthead { height: 3.25rem; gap: 0; }
  main { grid-template-columns: minmax(0, 48rem); gap: 0.6rem; }
  .counter { display: contents; }

  /* The prompt goes above the board, unless the lesson needs the room. */
  .counter:not(:has(.lesson)) > .prompt { order: -2; padding-block: 0.7rem 0.9rem; }
  .stage, .counter > .lesson { order: -1; }
}

/* The board leaves room on the first screen for the lesson's arrows, and so for the prompt and fits. */
@media (max-width: 999px) and (min-height: 640px) {
  .stage { --board-width: 1000; justify-self: center; width: min(100%, (100svh - 8.25rem) * var(--board-width) / 790); }
  .stage:has(.upright) { --board-width: 560; }
}

/* The lesson's words change length as its pages turn, and the screen mustn't follow them. */
body:has(.lesson) { overflow-anchor: none; }

/* A phone has no room for the cardigan's name beside the title, so it goes underneath. */
@media (max-width: 699px) {
  .masthead { display: grid; grid-template-columns: 1fr auto; align-content: center; height: 3.75rem; }
  .masthead p { grid-row: 2; margin: 0; font-size: 1rem; }
  .masthead button { grid-area: 1 / 2 / 3; }
}
