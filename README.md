# A Cardigan for Eight

A game for two tailors, one strand of yarn and a patient octopus. It's a web page of HTML and SVG,
written in Stet. Stet's pages are experimental, and this one has been tried only in Chromium.

    stet run --watch                 # serves the page
    stet prove --thorough            # proves its claims
    stet test --thorough --scripts   # runs its tests, some of them in Chromium

## How to play

Lines show which arms fit which sleeves. One tailor chooses arms, the other sleeves, and they take
turns leading the yarn along a line. The one left without a fit loses. Point at an arm or a sleeve
to pick out its fits, and click one that's lit to take the yarn there.

- **Alter a fit** sews a new one or snips an old one. Each tailor can do that once.
- **Hint** names a winning turn if there is one, and drops an alteration that's half chosen.
- **Unpick** takes your last choice back.
- **Pin ribbons** lets you mark a pairing of your own on the board. **Check** tells you whether it's
  a largest one, and shows either how to pair more or why you can't.
- You can play a friend, or Purl, who steps at random, Hem, who looks a little way ahead, or Sepia,
  the master.
- **Reveal the hidden pairing**, after a match, goes through it one position at a time. It draws the
  largest pairing of arms and sleeves in gold, built on any ribbons that you had pinned, marks where
  a win slipped, and lets you play on from there.
- **Patterns** has eight cardigans, and a rag bag of random ones. You're given the side that can
  force a win. Beating Purl, Hem or Sepia on one of the eight, with no hint, Check or going back,
  earns a button. The browser keeps your buttons, your latest pattern and rival, and the match.

Mathematicians know the game, without its alterations, as undirected vertex geography. The tailor
who's to move can win exactly when every largest pairing of what's left uses the end of the yarn.

## The rules that it keeps

SPEC.md leaves these open.

- The yarn begins at any arm.
- An alteration comes just before its tailor's step, and doesn't use up the turn. It has to leave
  them a step, and can't touch an arm or a sleeve that the yarn has left behind.
- A tailor who has no fit, but can still sew one, hasn't lost yet. They have to sew it.
- A reload or a later visit brings back the match, even a finished one: its cardigan, rival, sides,
  steps, alterations and ribbons, and whether the player has had help. So it never changes whether a
  match earns a button. A half-chosen alteration, a hint's words, pinning and its verdict, and the
  lesson's open page aren't kept.
- Open tabs play their own matches. The browser keeps just one, so a tab that opens or reloads gets
  the match that changed last. If the browser refuses a save, the page says so and plays on, and a
  reload gets the last match that was saved.
- The notice of a refused save lies at the top of the screen, until it's dismissed or both the match
  and the tin have been saved. Once it's dismissed, it comes back only when there's a change in which
  of the two can't be saved.
- If the kept match can't be read, or the rules don't allow it, a fresh one begins on the latest
  pattern and rival, and the page says so until a person moves. That costs no buttons.
- A damaged tin of buttons isn't rescued. If it can't be read, or names a pattern or a rival from a
  later version, the book shows no buttons and doesn't say why.
- A match is under way when it isn't over, and has a ribbon pinned, or a step or an alteration by a
  person in it. It's only given up when the player says so: choosing a rival, a pattern or the rag
  bag asks first. At any other time the page doesn't ask. A rival who's thinking still moves behind
  the question.
- At a slip, the lesson's board marks the step or alteration that was made, and the turn that would
  have kept the win. The first is a zigzag with a cross, and the second a pair of rails with a tick,
  so neither relies on its color to stand out from the other or from the ribbons.
- When pressing a control removes or disables it, the focus goes to the lesson if that's open, and
  otherwise to the match's controls. An arm or a sleeve keeps the focus, even in a rival's turn.
- In a window of 360 by 640 or larger, the lesson opens with the arms, all the gold, Earlier and
  Later in sight, and a new match with its prompt, arms and fits. Both go to the top of the page, and
  the board shrinks if it has to. In a shorter window, the lesson scrolls on as far as its arrows.
- Turning the lesson's page never scrolls, and nor does handing the focus to the lesson.
- A bead is round where the arms could force a win, and a diamond where the sleeves could. It tells
  a screen reader the same, and whether a win slipped.
- The cardigan's name shows at every width.
- In a high-contrast theme, light or dark, the board keeps its own colors on dark water. What can be
  chosen is lit, the other tags are dark, and the fits that the yarn has passed are dashed. The rest
  of the page takes the theme's colors, with its highlight on the chosen rival and pattern.

### Pinning

- On any person's turn, even a stuck one, Pin ribbons starts pinning and drops a half-chosen
  alteration. Done or Escape returns to play. Meanwhile no choice steps or alters, and Alter a fit,
  Hint, Unpick and a hint's words are put away.
- Choosing an arm and a sleeve, in either order, pins a ribbon along their fit, and takes off any
  other at either end. Choosing a pinned pair unpins it, and Clear unpins all.
- A pair that doesn't fit, or that touches anything the yarn has left behind, is refused with the
  reason, and both of its ends are let go. The yarn's end can be pinned.
- Pinned ribbons and their count stay on show until the lesson opens. A ribbon is a broad band with
  a bow, so it doesn't rely on its color, and a screen reader is told each one's ends.
- No bow hides another, in play or in the lesson. Each slides along its ribbon to where there's room,
  and prefers a place that's clear of the other ribbons.
- Friends share one set. Rivals and hints ignore it. Pinning isn't help, and costs no button.
- A ribbon comes off when the yarn leaves either end behind, or its fit is snipped. The others stay.
  A new match has none.
- Unpick and Play on from here bring back the ribbons as they last stood in that position. Unpick
  doesn't undo a mere pinning.
- Every position's ribbons are kept with the match. If they can't be read, or there isn't one set
  for each position, or any set breaks the rule below, the match comes back without any, and the
  page doesn't remark on it. So does a match that was kept before there were ribbons.
- Whatever is pressed or stored, pinned ribbons lie on current fits that are in play, and no two
  share an end. Pinning, checking and swapping never change the yarn, the fits, the alterations or
  whose turn it is.

### Checking, and the lesson's reasons

- While pinning, Check judges the ribbons against what's left, which includes the yarn's end. It
  counts as help, and says so before it's pressed. It calls them largest exactly when no pairing is
  larger.
- If more could be paired, it draws and names a shortest chain: from an arm with no ribbon, along an
  unpinned fit, back along a ribbon, and so on, to a sleeve with no ribbon. Swap along it pins the
  chain's unpinned fits in place of its ribbons, which always gains one.
- If not, it says why. Either every arm that's left has a ribbon, or it names and marks the crowd:
  all the arms left that some largest pairing leaves out, and all the sleeves left that they fit.
  Those arms outnumber those sleeves by exactly the number that it says must go without.
- A chain is a row of dots with its legs numbered, and a crowd's arms and sleeves have triangles.
- No number of a chain hides another. Each slides along its own leg to where there's room, and
  prefers a place that's clear of the other legs, and then of the bows.
- The verdict goes when the ribbons or the position change, or pinning ends.
- Every page of the lesson gives that same reason for its pairing's size, and marks any crowd. Where
  a position had ribbons pinned, it says how many of a possible how many.
- Where the lesson says that a tailor can force a win even so, and it's their turn, it names a
  winning turn. If that page is a slip too, the turn is named just once, with the slip.

### The gold, and the player's ribbons

- Where a position had ribbons pinned, the gold is built on them, as they last stood there, and the
  lesson adds the rest. They never give way to others that are merely as good, even where the next
  step didn't follow them. A page with nothing pinned has the lesson's own gold.
- Two rules come first: the gold is as large as possible, and it leaves out the yarn's end whenever
  a largest pairing can. Where the player's ribbons can't all stay under those, as many stay as can.
  So a pinned ribbon gives way where it would pair a yarn's end that can be left over.
- A gold ribbon has a bow exactly when the player had it pinned in that position, and a screen reader
  is told so at both of its ends. A pinned ribbon that gave way isn't drawn.
- After the count of those pinned, the page says how many of the gold ribbons are the player's, even
  if that's 0. It's always the number of bows.
- The page's words, and the sleeves that the octopus wears, go with the gold that's drawn. Beads,
  crowds, hints and where a win slipped don't depend on it.
- The gold points along the ribbon at the yarn's end or, before the yarn begins, to any arm that's
  left over. Where such a step would have kept the win, a slip's remedy is that step alone, in words
  and on the board. Otherwise it's the turn that a hint would have named.
- Looking through the lesson never changes the pinned ribbons, or anything else in the match.

### Proved

These hold for every cardigan of nine to twelve sleeves. They're proved of the code that works out
each answer. That the page asks that code the right question, and draws, says and saves its answer,
is only tested. So is whether a match earns a button. That the code always finishes is proved just
where a row says so.

| The game | Claim |
|-|-|
| No arm or sleeve is visited twice, and the yarn goes from arm to sleeve to arm. | `Game` |
| Every step follows a current fit, and no alteration removes a fit that the yarn has used. | `Game` |
| Each tailor begins with one alteration, which adds or removes just one fit. Neither alters twice. | `Game`, `Game.new`, `Game.alter` |
| A tailor who has an alteration may make any that leaves them a step and touches nothing that the yarn has left behind, and no other. | `Game.can_alter`, `Game.alter` |
| Picking an arm and a sleeve can make every alteration that's allowed, and no other. | `every_alteration_can_be_picked`, `Draft.can_pick` |
| A tailor loses exactly when it's their turn and they can neither step nor alter. So a stuck tailor who can sew plays on, and the sleeves win once all eight arms are dressed. | `Game.winner` |

| Rivals and hints | Claim |
|-|-|
| Purl, Hem and Sepia each have a move whenever the match isn't over, and it's a legal one. | `choose_turn`, `Rival.move` |
| Working out a rival's move or a hint always finishes, and never crashes unless it runs out of stack. | `Rival.move`, `hint_for` |
| Once both alterations are spent, Sepia never loses a position that she could win, whatever the replies. | `choose_turn`, `master_never_loses`, `Rival.move` |
| Nor does she lose from a position where she can force a win while an alteration is left. | `Rival.move`, `sepia_never_loses` |
| The tailor who's said to be able to force a win can do so, alterations included. | `favorite` |
| A hint names a turn exactly when you can force a win, and that turn keeps the win. Otherwise it suggests Unpick just when you could have forced one earlier. | `winning_turn`, `hint_for` |

| Pinned ribbons and Check | Claim |
|-|-|
| In every position of a match, the pinned ribbons lie on current fits that the yarn hasn't left behind, and no two share an end. | `Match`, `Match.ribbons` |
| A pair is refused exactly when it isn't such a fit. Otherwise it's pinned or unpinned, and just the other ribbons at its ends come off. | `Match.choose_pair` |
| A move takes off just the ribbons that it passes or snips. Going back restores that position's ribbons, and a new match has none. | `Match.advance`, `Match.go_back_to`, `Match.new` |
| Pinning, clearing and swapping change nothing in a match but its present ribbons. A swap comes after a Check, though, which counts as help. Counting help changes no position. | `Match.choose_pair`, `Match.unpin_all`, `Match.swap`, `Match.note_help` |
| Check calls the ribbons largest exactly when no pairing is larger. Otherwise it gives a chain, and no chain is shorter. | `check` |
| A swap pins that chain's unpinned fits in place of its ribbons, and gains exactly one. | `Match.swap` |
| A crowd is all the arms left that some largest pairing leaves out, and all the sleeves left that they fit. Its arms outnumber its sleeves by exactly the number that must go without, in Check and in the lesson. | `check`, `crowd_of`, `LessonPage.crowd` |

| The lesson | Claim |
|-|-|
| There's a page for each position of the match, with the move that was made there, and a bead that shows who could force a win. | `pages_for` |
| A page marks a slip just where its move gave a win away, and has a turn that would have kept the win. | `pages_for` |
| A slip's remedy is a step that the gold points to, with no alteration, whenever one of those would have kept the win. | `pages_for` |
| The gold pairing is as large as possible, among the arms and sleeves that the yarn hasn't left behind. | `Revealed`, `largest_pairing` |
| The yarn's end has a gold ribbon exactly when the next tailor could win if no more fits were altered. Stepping along that ribbon then wins on those fits. | `Revealed.ribbon` |
| The gold has as many of the ribbons that you pinned in that position as the two rows above allow. If they allow all of yours, it has them all. | `Revealed`, `no_ribbon_is_corrected`, `pages_for` |
| Unless a page is a slip, its gold points to the step that was made there, wherever that costs no pair and no pinned ribbon, and the yarn's end can't be left over. | `Revealed.new`, `prefer`, `pages_for` |
| The ribbons that get a bow, and are counted as yours, are just those that are both gold and pinned there, each once. | `Revealed.own` |
| A page says "Even so" just where the tailor who can force a win isn't the one who would win if no more fits were altered. | `LessonPage.is_upset` |
| "Even so" names a turn exactly when that tailor is to move and the page isn't a slip. That turn keeps the win. | `LessonPage.upsetting_turn` |
| Opening the lesson or turning its page changes nothing in the match, ribbons included. That its other controls don't either, apart from Play on from here, is only tested. | `open_lesson_at` |

| Keeping a match | Claim |
|-|-|
| A match is brought back by playing its saved moves again, by the rules. So no damage to what's saved can give a match that breaks them. | `Match`, `Move.made_in`, `Match.replay` |
| A match that's written out and read back is the same match: its cardigan, rival, earlier positions, every position's ribbons and whether you've had help. | `a_match_comes_back` |
| If its saved ribbons break the rules, the match comes back without any. That it also does when they can't be read is only tested. | `Match.replay` |
| A tab asks before it gives up its own match that's under way, and starts a new one only on a yes. Telling whether a match is under way is only tested. Another tab can still replace the kept match without asking. | The `before` claim in app.stet |

"Could win" is defined by trying every step and every reply (`can_win`), and "can force a win" by
trying every alteration as well (`can_force`). Neither mentions pairings. That the page's faster
reasoning from pairings agrees with them is part of the proof.

### Checked

- By the compiler: the page can only step or alter by way of a person's choice or `Rival.move`,
  apart from what foresight tries on its own copies and the moves of a kept match that's played
  again (the claims in app.stet). Turning the lesson's page never saves the match.
- At run time, whenever a cardigan is made: it has nine to twelve sleeves, each of its fits goes to
  one of them, and none is listed twice.

### Only tested

- That the page asks the chosen rival to move in the present position, and shows that move. Each
  rival plays every pattern to its end, and Sepia plays an endgame that a guess would lose.
- That the page draws the fits, the yarn, the ribbons, the beads and the marks of a slip that the
  rules give it. They're read back at each position of a match on every pattern, at a desk's width
  and a phone's, and the ribbons are compared with an exhaustive search. That's of where the lines
  are, and not how they look.
- That you're dealt the side that can force a win. All eight patterns are compared with `favorite`,
  and the hints beat Sepia on each of them and on twelve from the rag bag.
- That the rag bag always makes a valid cardigan, with a fit for every arm and sleeve.
- That the page saves each change to the match, and opens with it. It's reloaded at every position
  of several matches, with and without help, and beside other tabs.
- That the page opens whatever is stored. It's given damaged text, damaged ribbons, and matches with
  a move out of place.
- That a rag bag cardigan's seed, which is all that's kept of it, gives the same fits in a later
  version. One seed's fits are written out in a test.
- That the page pins, checks and swaps when it's asked to, that no choice steps or alters meanwhile,
  and that it draws the ribbons, chains and crowds that the rules give it. Random matches against a
  friend and Hem are compared with a plain model, through reloads and Unpick, and the lesson's crowds
  with an exhaustive search.
- That the page draws the gold and its bows, says their count and tells a screen reader as the rules
  have them, and that looking through it leaves the kept match alone. Random matches with random
  ribbons are compared with an exhaustive search.
- That no bow hides another. Eight ribbons are crossed at random on every size of board, and one set
  of six is measured in Chromium at two widths.
- That no number of a chain hides another. Numbers start at berths and only move to where there's
  room. Every pair of berths is compared, on every size of board. Random chains of up to fifteen
  legs are placed, and one is measured in Chromium at two widths.
- That a page with nothing pinned has the gold that it had before. Two such pages are written out.
- That Check counts as help, and when its verdict goes.
- That pressing a control never drops the focus. The buttons of fifteen screens are pressed by
  keyboard. What a screen reader is told is read from the markup, and no real one has been tried.
- What's in sight, at nine sizes of window and by each way of starting a match, and that turning a
  page doesn't scroll. Phones and touch are emulated.
- That every word, line and mark shows in both high-contrast themes, and that what can be chosen
  stands out. test/colors.mjs measures their contrast on thirteen screens, in Chromium's emulation.
  It measures the words in the page's own colors too, including the notice of a refused save.
- That doing what a hint says makes its turn, whatever was pressed before it or since.
- The words of the hints, the verdicts, the lesson and the prompts; Unpick; awarding and keeping
  buttons; and that Hem is stronger than Purl.

Nothing proves or tests how long a rival or a hint takes. Timed by hand in Chromium over 600
matches, no hint, lesson or move of Sepia's took over 80 ms. That was with nothing pinned. The
most awkward ribbons that a random search found, in every position of a long match, added about 30 ms to a
lesson.

## The code

| In site/src | What it has |
|-|-|
| rules/ | The game, the pairing and how it's built on the player's, the opponents, and ribbons with their chains and crowds, with no vars or views. Their lemmas are in rules/proofs/ |
| rivals.stet | Who the rivals are, and their moves. Sepia's promise is in proofs/ |
| matches.stet | A match from its start, with its ribbons, and the record that brings it back |
| fitting.stet, kept.stet, tin.stet | The state: this tab's match, the one that's kept, and the buttons |
| focus.stet | Where the focus goes when its control does |
| draft.stet, hints.stet, lesson.stet, words.stet | A half-chosen alteration or ribbon, the hints, the lesson's pages, and what the page says |
| scene/ | The drawing |
| panel/ | The cards beside it, the pattern book, and the notice of a refused save |

It uses Stet's look, icons and dialog. It leaves out tabs, since choosing a rival starts a match and
the lesson's beads each need a shape and a color of their own; toasts, since a refusal belongs in the prompt that
it corrects; tooltips, since the main buttons have words on them; and shortcuts, since its only keys
are Escape and the lesson's arrows. The notice of a refused save is its own too, since neither Stet's
nor a toast hands the focus to the match's controls.

The script in test/ needs node. It drives Chromium itself, since Stet's page tests can't force colors
or read the screen's pixels.
