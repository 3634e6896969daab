// Helpers that play on the page. A run of clicks is always a list of the buttons' names.
import random { Rng }
import test_tabs { BrowserTab, css, open_tab, wait }
import ../knits { title_of }
import ../rules/fits { Fit, Spot }
import ../rules/game { Change, Game }
import ../rules/turns { altering_turns }
import ./fixtures { short_match, to_short_lesson }
import ./reading { gold, offered, prompt }

// The first pattern, with nobody but the test to take turns.
pub fn open_for_two() -> BrowserTab {
  tab = open_tab("/")
  tab.click("A friend")
  tab
}

pub fn click_all(tab: BrowserTab, labels: [Text]) {
  for label in labels { tab.click(label) }
}

pub fn make_step(tab: BrowserTab, edit game: Game, to: Spot) {
  tab.click(title_of(to))
  expect game.step(to)
}

pub fn make_alteration(tab: BrowserTab, edit game: Game, fit: Fit) {
  ends = [title_of(:arm(fit.arm)), title_of(:sleeve(fit.sleeve))]
  click_alteration(tab, ends, if game.fits.has(fit) { :snip } else { :sew })
  expect game.alter(fit)
}

// This goes on from whatever has been picked already.
fn click_alteration(tab: BrowserTab, ends: [Text], change: Change) {
  if tab.is_visible("Alter a fit") { tab.click("Alter a fit") }
  for end in ends {
    if tab.attribute(end, "aria-pressed") != "true" { tab.click(end) }
  }

  tab.click(if change == :sew { "Sew it" } else { "Snip it" })
}

// Makes one random move, both on the page and in `game`.
pub fn move_at_random(tab: BrowserTab, edit game: Game, edit rng: Rng) {
  wants_to_alter = game.steps().is_empty() or rng.chance(0.15)
  if wants_to_alter and rng.choice(altering_turns(game))?.alteration is some(fit) {
    make_alteration(tab, edit game, fit)
    return
  }

  make_step(tab, edit game, rng.choice(game.steps()) else panic("the match is over"))
}

// Starts pinning, and chooses each of these pairs, which are written as `spelled` writes them.
pub fn pin(tab: BrowserTab, pairs: Str) {
  tab.click("Pin ribbons")
  for pair in pairs.words() {
    click_all(tab, [title_of(:arm(pair[0] - '1')), title_of(:sleeve(pair[1] - 'a'))])
  }
}

// The lesson of the short match, with any of these pairs pinned before its first step.
pub fn open_short_lesson(pinning: Str = "") -> BrowserTab {
  tab = open_for_two()
  if pinning != "" {
    pin(tab, pinning)
    tab.click("Done")
  }

  click_all(tab, to_short_lesson)
  tab
}

// A lesson of eight pages. The arms begin well, and then go wrong as they do in the short match.
pub fn open_long_lesson() -> BrowserTab {
  tab = open_for_two()
  click_all(tab, ["Arm 2", "Zigzag"] + short_match)
  expect gold(tab) == ""
  tab.click("Reveal the hidden pairing")
  tab
}

pub fn take_hint(tab: BrowserTab) {
  tab.click("Hint")
  follow_hint(tab)
}

// Does just what the words of the hint say.
pub fn follow_hint(tab: BrowserTab) {
  advice = prompt(tab).cut_text("whispers: ").1 else panic("there's no win to hint at")
  for order in advice.replace(".", "").replace("arm ", "Arm ").split_text(", then ") {
    (verb, some(rest)) = order.cut(' ') else panic("the hint says only {order}")
    if verb == "choose" {
      tab.click(rest)
    } else {
      ends = rest.replace(" from ", " to ").split_text(" to ").map(end => Text(end))
      click_alteration(tab, ends, Change.from_name(verb) else panic("nobody can {verb}"))
    }
  }
}

// Takes hints until the rival, who has the sleeves, has just made their alteration.
pub fn play_until_rival_alters(tab: BrowserTab) {
  while tab.texts(css(".tailor small"))[1] == "one alteration left" {
    take_hint(tab)
    wait(1s)
  }
}

// Takes every hint until the match is over.
pub fn play_by_hints(tab: BrowserTab) {
  while not tab.is_visible("Rematch") {
    if tab.is_enabled("Hint") { take_hint(tab) } else { wait(1s) }
  }
}

// On the first pattern, these six arms share four sleeves.
const crowded_arms: List<Text> = ["2", "3", "4", "5", "7", "8"]

// Keeps to the crowded arms, and sews a way back to them if the rival leads the yarn off. It can
// reload after each move of either tailor.
pub fn win_unaided(tab: BrowserTab, reloads: Bool = false) {
  while not tab.is_visible("Rematch") {
    if tab.is_disabled("Hint") {
      wait(1s)
    } else if offered(tab).first_where(arm => crowded_arms.has(arm)) is some(arm) {
      tab.click("Arm {arm}")
      if tab.is_visible("Sew it") { tab.click("Sew it") }
    } else {
      unvisited = tab.texts(css(".peg:not(.visited) .tag")).filter(arm => crowded_arms.has(arm))
      click_all(tab, ["Alter a fit", css(".peg.tip"), "Arm {unvisited[0]}", "Sew it"])
    }

    if reloads { tab.reload() }
  }
}
