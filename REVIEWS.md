# Reviews

## 2027-01-08, of dfcf7e4

I found two small bugs, both in the notice of a refused save, and none in the game or the lesson.

### Bugs

To see either, use a browser whose storage for the site is full or blocked. Open the page and choose
Arm 2. It says "Your changes couldn't be saved on this device.", beside a Dismiss button.

1. **Dismiss drops the keyboard's focus.** Tab to Dismiss, and press Enter.
   - Right: the focus goes to the match's controls. README.md says so of any control that's removed
     by being pressed, while the lesson is closed.
   - Seen: nothing has the focus (`document.activeElement` is the body), so a screen reader loses
     its place. A mouse's click on Dismiss leaves the focus on Arm 2.
2. **Dismiss can hardly be read.** Look at the button.
   - Right: its word is as legible as any other button's. It's the only way to put the notice away.
   - Seen: near white on cream, rgb(252, 250, 246) on rgb(238, 220, 182). That's a contrast of 1.3
     to 1, where text usually needs 4.5.

### For the owner to decide

README.md names each of these gaps. They're on First Fitting, with a friend.

- **A perfect pairing can still look corrected, with no reason given.** This is README.md's open
  question, and it can cost more ribbons than the one at the yarn's end. Pin arm 1 to Stripes, 2 to
  Zigzag, 3 to Cable, 4 to Hearts, 6 to Waves and 7 to Tartan. Begin at Arm 2, which is a winning
  step, and finish the match. Page 2 says "You had pinned 6 of a possible 6. 4 of the gold ribbons
  are yours." Arm 2's ribbon is gone, and arm 7's gold goes to Zigzag. Should the page say why?
- **A slip's remedy can disagree with the page's advice.** In the ticket's case 1, page 1 says
  "Begin at an arm that's left over", which is 4 or 8, and then "The way to keep it was to choose
  arm 2", which has a ribbon. Both win, but a learner can't tell that. Should the remedy follow the
  gold where it can?
- **An idle tab can replace the kept match without asking.** Open two tabs on a fresh match. Play
  Arm 2, Hearts in the first, and choose Purl in the second. Reload the first, and its match is gone.
  You've already accepted one kept match among tabs.
- **One unknown entry in the tin costs every button, without a word.** With two good buttons and one
  for an unknown pattern, the book says 0 of 24, and choosing a rival then saves an empty tin. The
  old text stays under "tin.unread". You've already accepted that a damaged tin isn't rescued.

### What I tried

All of it was on the built page, in Chromium. No other browser or real screen reader was tried.

- 276 random matches on the patterns and the rag bag, against a friend and each rival, at widths of
  1280 and 360. They had alterations, pinning, Check, swaps, hints, Unpick, reloads and Play on from
  here. Each was compared with a separate exhaustive search: the legal moves, Sepia's wins, hints,
  chains, crowds and buttons, and on 6,500 lesson pages the gold, bows, counts, worn sleeves, beads,
  slips and screen reader's words. Nothing differed.
- Bows under a slip's marks and the patches, on 1,600 pages with a full pairing pinned. None was
  hidden, and the worst was about three fifths covered.
- Kept matches that were empty, cut short, deeply nested, out of range or given 100,000 ribbons;
  full and blocked storage; two tabs; and leaving the page and coming back.
- Double clicks on ten buttons that are replaced when pressed, Escape in both dialogs and after a
  click on the background, dark mode, and twelve sleeves at widths from 320 to 1000.

## 2027-01-08, of 357ed2d

A second look at the same code, where the review above didn't go. I found three bugs, all in what the
player can see. I found no wrong answer and no lost work. The two bugs above haven't been fixed.

### Bugs

Each is with a friend, on First Fitting unless it says otherwise.

1. **In a light high-contrast theme, the fits that you can take vanish.** Turn on forced colors with
   a white background, as a Windows contrast theme does. In Chromium's developer tools, that's
   `forced-colors: active` with `prefers-color-scheme: light`. Choose Arm 1, and click the background.
   - Right: lines run from arm 1 to Stripes, Spots, Zigzag and Argyle, and those four are lit.
     SPEC.md says that lines show the fits, and README.md says to click one that's lit.
   - Seen: those four lines are white on white, while every other fit shows. No sleeve is lit. The
     page says "Choose a sleeve that fits arm 1.", and arm 1 seems to fit none.
   - In the same theme, the chosen rival's name and the book's current pattern are white on cream. In
     a dark one the lines show, but still nothing is lit.
2. **On a phone, the page scrolls away from what was just asked for.** At 360 by 640, tap Arm 1,
   Spots, Arm 6, Sew it, Arm 6, Lace, and Reveal the hidden pairing.
   - Right: the gold is in sight, since it's what the button reveals.
   - Seen: the page jumps down to the lesson's words, "as the gold ribbons show", and every ribbon is
     above the top of the screen. About an eighth of their height shows at 390 by 664, half at 360 by
     740, and all at 390 by 844. At 390 by 664, if you scroll back up and turn the pages with Later,
     the last one jumps down again.
   - Then tap Rematch or Next cardigan, below the lesson. The new match's prompt and arms should be
     in sight, as the prompt is after Play on from here. They're above the screen, even at 390 by
     844, and so are the controls that have the focus. At 390 by 664, no fit shows either.
3. **One of a chain's numbers can hide another.** On Jumble Sale, pin arm 2 to Zigzag, 4 to Argyle, 5
   to Waves, 6 to Stars, 7 to Hearts and 8 to Lace, and press Check.
   - Right: the chain "arm 3, Waves, arm 5, Spots" shows 1, 2 and 3. README.md says that its legs are
     numbered.
   - Seen: only 2 and 3. The 3 lies exactly on the 1, where those legs cross, so the chain's first
     leg seems to be its third.
   - It isn't rare. I pinned random ribbons on the eight patterns until no more would go on. A number
     was at least half covered in 90 of 1,581 chains at a width of 1280, and 208 of 1,587 at 360.

### For the owner to decide

No rule covers these.

- **Should one alteration's patch hide the other's?** Snip arm 4 from Cable, choose Arm 1, and snip
  arm 5 from Hearts. The second patch covers most of the first. Both dotted lines still show.
- **Should the page allow for a larger font?** With the browser's font at 24 pixels, The Kraken's
  board shrinks to 355 pixels in a window of 1000, and its sleeves' names cut each other off. In a
  window of 360, Patterns runs off the edge and the page scrolls sideways.

### What I tried

All of it was on the built page, in Chromium. Phones, touch and forced colors were emulated.

- Opening the lesson by touch at eleven sizes of phone and tablet, windows as small as 320 by 256,
  larger fonts, and both kinds of forced colors.
- Double clicks and double taps on the book's ten buttons, both answers to "Give up this match?",
  Snip it and a match's last step. None made a stray move, or counted as help.
- The book and that question by keyboard, Sepia moving behind the question, and Unpick just before
  she moves. All went as README.md says.
- Two tabs that each won a button, one of them frozen while the other won, and a win while storage
  was full, followed by a new match once there was room. Every button was kept.
- Rag bag matches saved by real builds of 3f7ba87, c897d7b and 0ca86e6. Each came back the same.
- All 64 first steps on the eight patterns. The lesson never called a leftover arm a slip.
- 514 cardigans from the rag bag, with a hint on each and the processor slowed four times. Every arm
  and sleeve had a fit, and no press took over 0.3 seconds.
