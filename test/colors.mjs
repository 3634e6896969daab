#!/usr/bin/env node
// Checks that the page can be seen, in its own colors and in high-contrast themes.
import { withChromium } from "./chromium.mjs";
import { marks, standingOut, words } from "./looking.mjs";

const forcedThemes = {
  "forced light": { "forced-colors": "active", "prefers-color-scheme": "light" },
  "forced dark": { "forced-colors": "active", "prefers-color-scheme": "dark" },
};

const themes = {
  "light": { "prefers-color-scheme": "light" },
  "dark": { "prefers-color-scheme": "dark" },
  ...forcedThemes,
};

// WCAG's least contrasts.
const forWords = 4.5, forShapes = 3;

const unlit = ".peg:not(.offered, .tip, [aria-pressed=true]) .tag";

function expect(isRight, complaint) {
  if (isRight) return;
  console.error(complaint);
  process.exitCode = 1;
}

// If there's a `count`, exactly that many things have to have been measured.
function expectContrast(where, measured, least, count = measured.length) {
  expect(measured.length === count, `${where}: found ${measured.length}, and not ${count}`);
  const faint = measured.filter(([, contrast]) => !(contrast >= least));
  expect(faint.length === 0, `${where}: ${faint.map(([name, contrast]) => `"${name}" has ${contrast.toFixed(1)}`).join(", ")}`);
}

async function checkTheShortMatch(open, theme) {
  const tab = await open(forcedThemes[theme]);
  await tab.clickAll(["A friend", "Arm 1"]);
  expectContrast(`${theme}, arm 1's fits`, await marks(tab, ".fit.next"), forShapes, 4);
  expectContrast(`${theme}, its sleeves`, await standingOut(tab, ".offered .tag", `.sleeves${unlit}`), forShapes, 4);
  expectContrast(`${theme}, the rival`, await words(tab, ".rivals [aria-pressed=true]"), forWords, 2);
  await tab.clickAll(["Patterns"]);
  expectContrast(`${theme}, the pattern`, await words(tab, ".entry[aria-current] strong"), forWords, 1);
  await tab.clickAll(["Close", "Spots", "Arm 6", "Sew it", "Arm 6", "Lace", "Reveal the hidden pairing"]);
  expectContrast(`${theme}, the gold`, await marks(tab, ".gold path"), forShapes, 6);
}

function fillStorage() {
  for (let size = 1 << 23, key = 0; size >= 1; ) {
    try { localStorage.setItem(key++, "x".repeat(size)); } catch { size >>= 1; }
  }
}

async function checkDismiss(open) {
  const tab = await open({});
  await tab.clickAll(["A friend"]);
  await tab.run(fillStorage);
  await tab.clickAll(["Arm 2"]);
  const dismiss = (await words(tab, "button")).filter(([word]) => word === "Dismiss");
  expectContrast("a refused save", dismiss, forWords, 1);
}

// One tour of every kind of screen. Each stop is reached by clicking on from the one before.
const tour = [
  ["A friend"],
  [
    "Pin ribbons", "Arm 1", "Argyle", "Arm 2", "Hearts", "Arm 3", "Cable", "Arm 5", "Tartan",
    "Arm 6", "Stars", "Arm 7", "Zigzag", "Check",
  ],
  [
    "Arm 7", "Zigzag", "Arm 2", "Zigzag", "Arm 4", "Hearts", "Arm 6", "Stars",
    "Arm 3", "Cable", "Arm 6", "Cable", "Check", "Arm 3",
  ],
  ["Done", "Arm 1", "Lace"],
  ["Purl"],
  ["Keep playing", "Spots", "Arm 6"],
  ["Sew it", "Arm 6", "Alter a fit", "Arm 8", "Tartan"],
  ["Snip it", "Lace"],
  ["Reveal the hidden pairing"],
  ["Position 2"],
  ["Position 5"],
  ["Patterns"],
  [
    "Sunday Best", "Arm 5", "Alter a fit", "Arm 2", "Stars", "Sew it", "Cable", "Arm 7",
    "Reveal the hidden pairing", "Position 2",
  ],
];

const drawing = ":is(.fits, .pinned, .bows, .gold, .yarn, .chain, .order, .crowd, .marks) > *, .stitches, .patch";

// If the tour stopped showing one of these, it would be going untested.
const sights = [
  ".passed", ".pinned *", ".chain .back", ".crowd *", ".sew", ".snip", ".proposed", ".flag", ".label",
  ".bead span", "[role=alert]",
];

// With storage full, each screen has the notice of a refused save too. In the page's own colors,
// some lines are meant to be faint, so only the words are measured.
async function checkEveryScreen(open, theme) {
  const tab = await open(themes[theme]);
  await tab.run(fillStorage);
  let unseen = sights;
  for (const clicks of tour) {
    await tab.clickAll(clicks);
    const where = `${theme}, after ${clicks.join(", ")}`;
    const isInDialog = await tab.run(() => !!document.querySelector("dialog"));
    expectContrast(where, await words(tab, isInDialog ? "dialog" : "body"), forWords);
    unseen = await tab.run(unseen => unseen.filter(sight => !document.querySelector(sight)), unseen);
    if (isInDialog || !(theme in forcedThemes)) continue;
    expectContrast(where, await marks(tab, drawing), forShapes);
    expectContrast(where, await standingOut(tab, ".offered .tag", unlit), forShapes);
  }

  expect(unseen.length === 0, `the tour never showed ${unseen.join(", ")}`);
}

await withChromium(async open => {
  await checkDismiss(open);
  for (const theme in forcedThemes) await checkTheShortMatch(open, theme);
  for (const theme in themes) await checkEveryScreen(open, theme);
});
