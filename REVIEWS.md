# Reviews

## 2027-01-08, of dfcf7e4

I found two small bugs, both in the notice of a refused save, and none in the game or the lesson.

### Bugs

To see either, use a browser whose storage for the site is full or blocked. Open the page and choose
Arm 2. It says "Your changes couldn't be saved on this device.", beside a Dismiss button.

1. **Dismiss drops the keyboard's focus.** Tab to Dismiss, and press Enter.
   - Right: the focus goes to the match's controls. README.md says so of any control that's removed
     by being pressed, while the lesson is closed.
   - Seen: nothing has the focus (`document.activeElement` is the body), so a screen reader loses
     its place. A mouse's click on Dismiss leaves the focus on Arm 2.
2. **Dismiss can hardly be read.** Look at the button.
   - Right: its word is as legible as any other button's. It's the only way to put the notice away.
   - Seen: near white on cream, rgb(252, 250, 246) on rgb(238, 220, 182). That's a contrast of 1.3
     to 1, where text usually needs 4.5.

### For the owner to decide

README.md names each of these gaps. They're on First Fitting, with a friend.

- **A perfect pairing can still look corrected, with no reason given.** This is README.md's open
  question, and it can cost more ribbons than the one at the yarn's end. Pin arm 1 to Stripes, 2 to
  Zigzag, 3 to Cable, 4 to Hearts, 6 to Waves and 7 to Tartan. Begin at Arm 2, which is a winning
  step, and finish the match. Page 2 says "You had pinned 6 of a possible 6. 4 of the gold ribbons
  are yours." Arm 2's ribbon is gone, and arm 7's gold goes to Zigzag. Should the page say why?
- **A slip's remedy can disagree with the page's advice.** In the ticket's case 1, page 1 says
  "Begin at an arm that's left over", which is 4 or 8, and then "The way to keep it was to choose
  arm 2", which has a ribbon. Both win, but a learner can't tell that. Should the remedy follow the
  gold where it can?
- **An idle tab can replace the kept match without asking.** Open two tabs on a fresh match. Play
  Arm 2, Hearts in the first, and choose Purl in the second. Reload the first, and its match is gone.
  You've already accepted one kept match among tabs.
- **One unknown entry in the tin costs every button, without a word.** With two good buttons and one
  for an unknown pattern, the book says 0 of 24, and choosing a rival then saves an empty tin. The
  old text stays under "tin.unread". You've already accepted that a damaged tin isn't rescued.

### What I tried

All of it was on the built page, in Chromium. No other browser or real screen reader was tried.

- 276 random matches on the patterns and the rag bag, against a friend and each rival, at widths of
  1280 and 360. They had alterations, pinning, Check, swaps, hints, Unpick, reloads and Play on from
  here. Each was compared with a separate exhaustive search: the legal moves, Sepia's wins, hints,
  chains, crowds and buttons, and on 6,500 lesson pages the gold, bows, counts, worn sleeves, beads,
  slips and screen reader's words. Nothing differed.
- Bows under a slip's marks and the patches, on 1,600 pages with a full pairing pinned. None was
  hidden, and the worst was about three fifths covered.
- Kept matches that were empty, cut short, deeply nested, out of range or given 100,000 ribbons;
  full and blocked storage; two tabs; and leaving the page and coming back.
- Double clicks on ten buttons that are replaced when pressed, Escape in both dialogs and after a
  click on the background, dark mode, and twelve sleeves at widths from 320 to 1000.
