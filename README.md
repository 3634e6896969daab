# A Cardigan for Eight

A game for two tailors, one strand of yarn and a patient octopus. It's a web page of HTML and SVG,
written in Stet. Stet's pages are experimental, and this one has been tried only in Chromium.

    stet run --watch                 # serves the page
    stet prove --thorough            # proves its claims
    stet test --thorough --scripts   # runs its tests, a few of them in Chromium

## How to play

Lines show which arms fit which sleeves. One tailor chooses arms, the other sleeves, and they take
turns leading the yarn along a line. The one left without a fit loses. Point at an arm or a sleeve
to pick out its fits, and click one that's lit to take the yarn there.

- **Alter a fit** sews a new one or snips an old one. Each tailor can do that once.
- **Hint** names a winning turn if there is one, and **Unpick** takes your last choice back.
- You can play a friend, or Purl, who steps at random, Hem, who looks a little way ahead, or Sepia,
  the master.
- **Reveal the hidden pairing**, after a match, goes through it one position at a time. It draws the
  largest pairing of arms and sleeves in gold, marks where a win slipped, and lets you play on from
  there.
- **Patterns** has eight cardigans, and a rag bag of random ones. You're given the side that can
  force a win. Beating Purl, Hem or Sepia on one of the eight, with no hint or going back, earns a
  button. The browser keeps your buttons and your latest pattern and rival, but not the match.

Mathematicians know the game, without its alterations, as undirected vertex geography. The tailor
who's to move can win exactly when every largest pairing of what's left uses the end of the yarn.

## The rules that it keeps

SPEC.md leaves these open, so they were decided here.

- The yarn begins at any arm.
- An alteration comes just before its tailor's step, and doesn't use up the turn. It has to leave
  them a step, and can't touch an arm or a sleeve that the yarn has left behind.
- A tailor who has no fit, but can still sew one, hasn't lost yet. They have to sew it.

### Proved

These hold for every cardigan of up to twelve sleeves, and are about calls that return.

| Rule | Claim, in site/src/rules |
|-|-|
| No arm or sleeve is visited twice, and the yarn goes from arm to sleeve to arm. | `Game` |
| Every step follows a current fit, and no alteration removes a fit that the yarn has used. | `Game` |
| Neither tailor alters twice, and an alteration adds or removes just one fit. | `Game`, `Game.alter` |
| Nobody loses while they have a step, and a tailor with neither a step nor an alteration has lost. | `Game.winner` |
| The revealed pairing is as large as possible, among the arms and sleeves that the yarn hasn't left behind. | `Revealed`, `largest_pairing` |
| Once both alterations are spent, the master never loses a position that she could win, whatever the replies. | `choose_turn`, `master_never_loses` |

"Could win" is defined by trying every step and every reply (`can_win`), with no mention of
pairings. That the pairings agree with it is part of the proof.

### Only tested

- Who can force a win while an alteration is unspent. The hints, the lesson's beads, the master's
  earlier play and the promise that you can win on every cardigan all rest on that. It's compared
  with an exhaustive search, on the eight patterns, 20 from the rag bag and 300 random positions.
- That the ribbon at the yarn's end is a winning step, and the rest of what the lesson says.
- Which alterations are allowed, and who wins when all eight arms are dressed.
- Everything on the page: that it draws the fits, the yarn and the pairing that the rules give it,
  plays the turn that a rival chose, and awards and keeps buttons.

## The code

| In site/src | What it has |
|-|-|
| rules/ | The game, the pairing and the opponents, with no vars or views. Their lemmas are in rules/proofs/ |
| fitting.stet, tin.stet | The state: the match, and what's saved |
| draft.stet, lesson.stet, words.stet | A half-chosen alteration, the lesson's pages, and what the page says |
| scene/ | The drawing |
| panel/ | The cards beside it, and the pattern book |

It uses Stet's look, icons and dialog. It leaves out tabs, since choosing a rival starts a match and
the lesson's beads each need a color of their own; toasts, since a refusal belongs in the prompt that
it corrects; tooltips, since the main buttons have words on them; and shortcuts, since its only keys
are Escape and the lesson's arrows.
