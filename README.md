# A Cardigan for Eight

This is a web page on which two tailors dress a patient octopus. Lines show which of its arms fit
which of a cardigan's sleeves. One tailor chooses arms and the other sleeves, and they take turns
leading one strand of yarn along the lines, never to the same place twice. Each may once sew a new
fit or snip an old one. The tailor who's left without a fit loses. You can play a friend, or one of
three rivals.

After the match comes a lesson, which teaches that a hidden pairing decides the game. It goes
through the match one position at a time, and draws in gold a largest pairing of the arms and
sleeves that are left. As long as nobody alters a fit, the tailor who's to move can win exactly when
every such pairing uses the end of the yarn, and they win by following the gold. The lesson also
shows why no pairing is larger, where a win slipped, and what would have kept it. Mathematicians
know the game, without its alterations, as undirected vertex geography.

## Run it

The page is HTML and SVG, written in Stet. You need `stet` and node, and Chromium for the tests.
Stet's pages are experimental, and this one has been tried only in Chromium.

    stet run --watch                 # serves the page at the address that it prints
    stet prove --thorough            # proves its claims
    stet test --thorough --scripts   # runs its tests

### A short match

A fresh browser opens on a cardigan called First Fitting. You'll play both sides.

1. Under "Start a match against", click **A friend**. The page says "Choose any arm to begin the
   yarn."
2. Click arm **1**. The four sleeves that it fits light up.
3. Click **Spots**. No other arm fits it, so the page says "Spots has no fit left, but you can sew
   one. Pick an arm."
4. Click arm **6**, and then **Sew it**. That spends the arm tailor's alteration.
5. Click arm **6** again, to take the yarn along the new fit.
6. Click **Lace**. The page says "The sleeve tailor wins".
7. Click **Reveal the hidden pairing**. The lesson opens with six gold ribbons, and says "The arm
   tailor chose arm 1. That let the win slip. The way to keep it was to choose arm 2." The gold
   leaves arm 2 over, so every sleeve after it would have had a ribbon to answer along.
8. Click the right arrow, **Later**, to turn to the second of its six pages.

## What's proved, and what's only tested

SPEC.md has three rules. All three are proved, for every cardigan of nine to twelve sleeves. The
names in parentheses say where the claims are.

1. **No arm or sleeve is visited twice, and every step follows a current fit** (`Game`).
2. **The revealed pairing is always as large as possible,** among the arms and sleeves that the yarn
   hasn't left behind (`Revealed`).
3. **Once both alterations are spent, Sepia, the strongest rival, never loses a position that she
   could win** (`Rival.move`, `master_never_loses`). Nor does she lose one where she can force a win
   while an alteration is left (`sepia_never_loses`).

"Could win" is defined by trying every step and every reply (`can_win`), and "can force a win" by
trying every alteration as well (`can_force`). Neither mentions pairings. That the page's faster
reasoning from pairings agrees with them is part of the proof.

Every proof is about the code that works out an answer. That the page asks that code the right
question, and then draws, says and saves its answer, is only tested.

### Also proved

- **The game.** The yarn goes from arm to sleeve to arm. Steps, alterations and the end of a match
  are allowed exactly as the rules below say, and no alteration removes a fit that the yarn has used
  (`Game` and its methods). Picking two ends can make every alteration that's allowed, and no other
  (`every_alteration_can_be_picked`, `Draft.can_pick`).
- **Rivals and hints.** Each rival has a legal move until the match is over (`Rival.move`). The
  tailor who's said to be able to force a win can do so (`favorite`). A hint names a winning turn,
  or suggests Unpick, exactly when it should (`hint_for`). Working out a rival's move or a hint
  always finishes, and never crashes unless it runs out of stack. That isn't proved of the page as a
  whole.
- **Pinned ribbons.** In every position they lie on fits that are in play, and no two share an end
  (`Match`). Choosing a pair, clearing, moving, going back and starting a match change just the
  ribbons that the rules say. Pinning, clearing and swapping change nothing else in the match, and
  counting help changes no position (the methods of `Match`).
- **Check.** It calls the ribbons largest exactly when no pairing is larger, and otherwise gives a
  shortest chain (`check`). A swap pins that chain and gains exactly one ribbon (`Match.swap`). A
  crowd has just the arms, sleeves and shortfall that the rules say, in Check and in the lesson
  (`crowd_of`, `LessonPage.crowd`).
- **The gold.** It keeps its four rules, in their order (`Revealed`, `no_ribbon_is_corrected`,
  `pages_for`). The yarn's end has a gold ribbon exactly when the next tailor could win if no more
  fits were altered, and stepping along it then wins on those fits (`Revealed.partner_of_end`). The
  ribbons that get a bow and count as yours are just those that are both gold and pinned, each once
  (`Revealed.pinned_gold`).
- **The lesson's pages.** There's one for each position, with the move that was made there and who
  could force a win. A slip is marked just where a win was given away. Its remedy keeps the win, and
  follows the gold whenever that would (`pages_for`). "Even so" is said, and names a winning turn,
  exactly when it should (`LessonPage.is_upset`, `LessonPage.upsetting_turn`). Opening the lesson or
  turning its page changes nothing in the match (`open_lesson_at`).
- **The kept match.** It's brought back by playing its moves again, so no damage can give a match
  that breaks the rules. If its ribbons break them, it comes back without any (`Match.replay`). A
  match that's written out and read back is the same match (`a_match_comes_back`).
- **Giving up.** A tab gives up a match that's under way only after a yes (app.stet). Telling
  whether a match is under way is only tested.

The compiler also checks that only a person's choice or `Rival.move` can step or alter, apart from
foresight's own copies and the replay of a kept match, and that turning a page never saves. Each
cardigan is checked as it's made: it has nine to twelve sleeves, every fit goes to one of them, and
no fit is listed twice.

### Only tested

- **Play is tested on the page.** Each rival plays every pattern to its end, Sepia plays an endgame
  that a guess would lose, and Hem beats Purl more often than not. Tests also cover the page's
  words, following a hint, Unpick, what counts as help, and earning and keeping buttons.
- **The deal is tested.** You're given the side that can force a win on all eight patterns, and the
  hints beat Sepia on those and on twelve from the rag bag. Random rag bag cardigans have a fit for
  every arm and sleeve, and one seed's fits are written out, so that a kept seed can't drift.
- **The drawing is read back** at every position and lesson page of a match on each pattern, at a
  desk's width and a phone's. The gold, its bows and the crowds are compared with an exhaustive
  search, and pinning, checking and swapping with a plain model. That shows where the lines are, and
  not how they look. Tests also show that the lesson's other controls, apart from Play on from here,
  leave the match alone.
- **Bows and a chain's numbers are tested not to hide each other.** Random ribbons and chains are
  placed on every size of board, and one of each is measured in Chromium. Every pair of the numbers'
  starting places is compared too.
- **Saving is tested** by reloading at every position of several matches, beside other tabs, with
  storage full, with older saves, and with damaged text, moves and ribbons.
- **Sight and focus are tested in emulation.** The buttons of fifteen screens are pressed by
  keyboard, and what's in sight is measured at eleven sizes of window. test/colors.mjs measures the
  contrast of thirteen screens. What a screen reader is told is read from the markup. No real phone
  or screen reader has been tried.

Nothing proves or tests speed. Timed by hand in Chromium over 600 matches with nothing pinned, no
hint, lesson or move of Sepia's took over 80 ms. The most awkward ribbons that a random search found
added about 30 ms to a lesson.

## The page's rules

SPEC.md leaves these open.

### Playing

- The yarn begins at any arm. Pointing at an arm or a sleeve picks out its fits, and those that can
  be chosen are lit. A fit is *in play* until the yarn leaves one of its ends behind, so what's left
  includes the yarn's end.
- **Alter a fit** sews or snips one fit that's in play, and each tailor can do that once. It comes
  just before its tailor's step, doesn't use up the turn, and has to leave them a step.
- A tailor loses when it's their turn and they can neither step nor alter. So one who's stuck but
  can still sew has to, and the sleeves win once all eight arms are dressed.
- **Hint** drops a half-chosen alteration, and names a winning turn if you can force a win.
  Otherwise it suggests Unpick, if you could have forced one earlier.
- **Unpick** takes your last step or alteration back.
- Purl steps at random, Hem looks a little way ahead, and Sepia is the master.
- **Patterns** has eight cardigans, and a rag bag of random ones. You're given the side that can
  force a win.
- Beating Purl, Hem or Sepia on one of the eight without help earns a button. Help is a hint, a
  Check or going back.
- A match is under way when it isn't over, and has a ribbon pinned or a person's step or alteration
  in it. Then, and only then, choosing a rival, a pattern or the rag bag asks before giving it up. A
  rival who's thinking still moves behind the question.

### Pinning ribbons

- **Pin ribbons** lets you mark a pairing of your own, on any person's turn, even a stuck one. It
  drops a half-chosen alteration. Until Done or Escape, no choice steps or alters, and Alter a fit,
  Hint, Unpick and a hint's words are put away.
- Choosing an arm and a sleeve, in either order, pins a ribbon along their fit, and takes off any
  other at either end. Choosing a pinned pair unpins it, and Clear unpins all. A pair that isn't a
  fit in play is refused with the reason, and both of its ends are let go.
- Whatever is pressed or stored, pinned ribbons lie on current fits that are in play, and no two
  share an end. So a ribbon comes off when it's passed or snipped, and the others stay. A new match
  has none.
- Pinning, checking and swapping never change the yarn, the fits, the alterations or whose turn it
  is. Friends share one set of ribbons, and rivals and hints ignore it. Pinning isn't help.
- Unpick and Play on from here bring back the ribbons as they last stood in that position. Unpick
  doesn't undo a mere pinning.
- Pinned ribbons and their count stay on show until the lesson opens.

### Check

- While you pin, **Check** judges your ribbons against what's left. It says that it counts as help
  before it's pressed. Its verdict goes when the ribbons or the position change, or pinning ends.
- If more could be paired, it draws and names a shortest *chain*: from an arm with no ribbon, along
  an unpinned fit, back along a ribbon, and so on, to a sleeve with no ribbon. **Swap along it**
  pins the chain's unpinned fits in place of its ribbons, which gains one.
- Otherwise it says why no pairing is larger. Either every arm that's left has a ribbon, or it names
  and marks the *crowd*: all the arms left that some largest pairing leaves out, and all the sleeves
  left that they fit. Those arms outnumber those sleeves by exactly the number that must go without.

### The lesson and its gold

- The lesson has a page for each position, and a bead that shows who could force a win there.
  Looking through it changes nothing in the match. **Play on from here** goes back to a position
  where it was a person's turn.
- Each page's gold follows four rules, and an earlier one outranks a later.
  1. It's as large as possible.
  2. It leaves out the yarn's end if it can, even if a pinned ribbon then gives way.
  3. It has as many as it can of the ribbons that were pinned, as they last stood in that position.
     So none gives way to one that's merely as good.
  4. Unless the page is a slip, it points to the step that was made there, if it can. The gold
     *points* along the ribbon at the yarn's end or, before the yarn begins, to any arm that's left
     over.
- A gold ribbon has a bow exactly when it was pinned in that position, and a pinned ribbon that gave
  way isn't drawn. If any were pinned, the page says how many of a possible how many, and then how
  many of the gold ribbons are yours. That's the number of bows, even if it's 0.
- Every page gives Check's reason for the gold's size, and marks any crowd.
- The page's words, and the sleeves that the octopus wears, go with the gold that's drawn. Beads,
  crowds, hints and where a win slipped don't depend on it.
- A *slip* is a step or an alteration that gave a win away. The board marks it and its *remedy*, the
  turn that would have kept the win. If a step that the gold points to would have, the remedy is
  that step alone. Otherwise it's the turn that a hint would have named.
- A page says "Even so" where the tailor who can force a win isn't the one who would win if no more
  fits were altered. If it's their turn, it names a winning one, unless a remedy already has.

### What the browser keeps

- A reload or a later visit brings back the match, even a finished one: its cardigan, rival, sides,
  steps and alterations, every position's ribbons, and whether you've had help. So it never changes
  whether a match earns a button. A half-chosen alteration, a hint's words, pinning and its verdict,
  and the lesson's open page aren't kept.
- Open tabs play their own matches, and the browser keeps just the one that changed last. So one tab
  can replace another's kept match without asking.
- If the kept match can't be read, or the rules don't allow it, a fresh one begins on the latest
  pattern and rival, and the page says so until a person moves. That costs no buttons.
- If just its ribbons can't be read, or there isn't one set for each position, or any set breaks the
  rules, the match comes back without any, and the page doesn't remark on it.
- Older saves still open. A match from before there were ribbons has none.
- The *tin* has your buttons, and your latest pattern and rival. If it can't be read, or names a
  pattern or a rival from a later version, the book shows no buttons and doesn't say why.
- If the browser refuses a save, the page plays on, and a reload gets the last match that was saved.
  A notice lies at the top of the screen until it's dismissed, or both the match and the tin have
  been saved. Once dismissed, it comes back only when there's a change in which of the two can't be
  saved.

### Seeing it and getting around

- No mark relies on its color. A pinned ribbon is a broad band with a bow, a chain is a row of dots
  with its legs numbered, and a crowd has triangles. A slip is a zigzag with a cross, and its remedy
  a pair of rails with a tick. A bead is round for the arms, and a diamond for the sleeves.
- A screen reader is told each pinned ribbon's ends, who could force a win at each bead and whether
  one slipped, and, at both of its ends, that a gold ribbon is yours.
- No bow hides another, and nor does a chain's number. Each slides along its own line to where
  there's room. A bow prefers a place that's clear of the other ribbons, and a number one that's
  clear of the other legs, and then of the bows.
- When pressing a control removes or disables it, the focus goes to the lesson if that's open, and
  otherwise to the match's controls. An arm or a sleeve keeps the focus, even in a rival's turn.
- The lesson and a new match both open at the top of the page. In a window of 360 by 640 or larger,
  the lesson then has the arms, all the gold, Earlier and Later in sight, and a match its prompt,
  arms and fits. The board shrinks if it has to. In a shorter window, the lesson scrolls on as far
  as its arrows. Turning its page never scrolls, and nor does handing it the focus.
- The cardigan's name shows at every width.
- In a high-contrast theme, light or dark, the board keeps its own colors on dark water. What can be
  chosen is lit, the other tags are dark, and the fits that the yarn has passed are dashed. The rest
  of the page takes the theme's colors, with its highlight on the chosen rival and pattern.

## The code

| In site/src | What it has |
|-|-|
| rules/ | The game, pairings, opponents, pinned ribbons, Check and the gold, with no vars or views. Their lemmas are in rules/proofs/ |
| rivals.stet, rivals_turn.stet | Who the rivals are, and the task that has them move. Sepia's promise is in proofs/ |
| matches.stet | A match from its start, and the record that brings it back |
| fitting.stet, starting.stet | This tab's match, and the ways to start another |
| player.stet, mode.stet, draft.stet | What the player is doing, and the ends that they've picked |
| kept.stet, tin.stet | What the browser keeps: the match, and the buttons |
| hints.stet, words.stet, knits.stet | The hints, what the page says during a match, and the sleeves' names |
| focus.stet | Where the focus goes when its control does |
| lesson/ | The lesson's pages, sentences and card |
| scene/ | The drawing |
| panel/ | The other cards, the pattern book, and the notice of a refused save |
| testing/ | Helpers for the page's tests: fixtures, playing, and reading the page back |

In names, `pinned` is the player's ribbons and `gold` is the lesson's, and a ribbon can be either.
The one exception is `Record.ribbons`, the pinned ones, whose name browsers have stored.

A test goes beside the file that it's about. The lesson's are in lesson/, by subject: gold, slips,
sentences, classroom for its controls, and every_page for comparing whole lessons with a search. Two
files cover every screen, including the lesson: sight.tests for scrolling, and focus.tests. The
script in test/ drives Chromium itself, since Stet's page tests can't force colors or read pixels.

The page uses Stet's look, icons and dialog. It leaves out tabs, since choosing a rival starts a
match and the lesson's beads each need a shape and a color of their own; toasts, since a refusal
belongs in the prompt that it corrects; tooltips, since the main buttons have words on them; and
shortcuts, since its only keys are Escape and the lesson's arrows. The notice of a refused save is
its own too, since neither Stet's nor a toast hands the focus to the match's controls.
