import random { Rng }
import test_tabs { BrowserTab, css }
import ../knits { title_of }
import ../rules/foresight { winning_turn }
import ../rules/game { Game }
import ../rules/patterns { Pattern }
import ../rules/turns { after }
import ../testing/playing { click_all, follow_hint, move_at_random, open_for_two }
import ../testing/reading { fit_lines, prompt, spelled }

with test_tabs

// Presses a few things that leave the position as it is, as an undecided player would.
fn dither(tab: BrowserTab, game: Game, edit rng: Rng) {
  for _ in 0..rng.below(4) {
    if tab.is_visible("Alter a fit") {
      if tab.is_enabled("Alter a fit") { tab.click("Alter a fit") }
    } else if rng.chance(0.8) and rng.choice(game.spots()) is some(spot) {
      tab.click(title_of(spot))
    } else {
      tab.press("escape")
    }
  }
}

test "a hint that's showing leads to its turn, whatever was pressed before it or since" {
  set_time_limit(240s)
  tab = open_for_two()
  var rng = random.new(1), steps = 0, alterations = 0
  for pattern in Pattern.all {
    click_all(tab, ["Patterns", pattern.title])
    var game = Game(pattern.cardigan())
    while game.winner() is none {
      turn = winning_turn(game) else {
        move_at_random(tab, edit game, edit rng)
        continue
      }

      while not prompt(tab).contains("whispers") {
        dither(tab, game, edit rng)
        if not tab.is_visible("Hint") { tab.click("Cancel") }
        tab.click("Hint")
        expect prompt(tab).contains("whispers")
        dither(tab, game, edit rng)
      }

      follow_hint(tab)
      game = after(game, turn)
      expect tab.count(css(".peg.visited")) == game.yarn.size
      expect tab.name_of(css(".peg.tip")) == title_of(turn.to)
      expect fit_lines(tab) == spelled(game.fits)
      if turn.alteration is none { steps += 1 } else { alterations += 1 }
    }
  }

  expect steps >= 10 and alterations >= 3
}
