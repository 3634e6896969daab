#!/usr/bin/env node
// Checks that the page can be seen, in its own colors and in high-contrast themes.
import { withChromium } from "./chromium.mjs";
import { marks, standingOut, words } from "./looking.mjs";

const forcedThemes = {
  "forced light": { "forced-colors": "active", "prefers-color-scheme": "light" },
  "forced dark": { "forced-colors": "active", "prefers-color-scheme": "dark" },
};

// WCAG's least contrasts.
const forWords = 4.5, forShapes = 3;

const unlit = ".peg:not(.offered, .tip, [aria-pressed=true]) .tag";

function expect(isRight, complaint) {
  if (isRight) return;
  console.error(complaint);
  process.exitCode = 1;
}

// If there's a `count`, exactly that many things have to have been measured.
function expectContrast(where, measured, least, count = measured.length) {
  expect(measured.length === count, `${where}: found ${measured.length}, and not ${count}`);
  const faint = measured.filter(([, contrast]) => !(contrast >= least));
  expect(faint.length === 0, `${where}: ${faint.map(([name, contrast]) => `"${name}" has ${contrast.toFixed(1)}`).join(", ")}`);
}

async function checkTheShortMatch(open, theme) {
  const tab = await open(forcedThemes[theme]);
  await tab.click("A friend, Arm 1");
  expectContrast(`${theme}, arm 1's fits`, await marks(tab, ".fit.next"), forShapes, 4);
  expectContrast(`${theme}, its sleeves`, await standingOut(tab, ".offered .tag", `.sleeves${unlit}`), forShapes, 4);
  expectContrast(`${theme}, the rival`, await words(tab, ".rivals [aria-pressed=true]"), forWords, 2);
  await tab.click("Patterns");
  expectContrast(`${theme}, the pattern`, await words(tab, ".entry[aria-current] strong"), forWords, 1);
  await tab.click("Close, Spots, Arm 6, Sew it, Arm 6, Lace, Reveal the hidden pairing");
  expectContrast(`${theme}, the gold`, await marks(tab, ".ribbons path"), forShapes, 6);
}

await withChromium(async open => {
  for (const theme in forcedThemes) await checkTheShortMatch(open, theme);
});
