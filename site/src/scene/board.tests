import random
import test_tabs { BoundingBox, css }
import ../rules/fits { every_spot }
import ../rules/patterns { Pattern }
import ../testing/playing { click_all, move_at_random, open_for_two }
import ../testing/reading { across, expect_marked, expect_position }

with test_tabs

// A mover can choose a step, or if they're stuck, any spot of their own to sew a fit to.
fn is_open(game: Game, spot: Spot) -> Bool {
  if not game.steps().is_empty() { return game.steps().has(spot) }
  game.winner() is none and spot.side() == game.mover() and not game.yarn.has(spot)
}

test "every position of a match is drawn in full, on every pattern" {
  set_time_limit(240s)
  tab = open_for_two()
  tab.resize(each(1280, 390), 800)
  var rng = random.new(1), all_steps = List<Spot>()
  for pattern in Pattern.all {
    click_all(tab, ["Patterns", pattern.title])
    var game = Game(pattern.cardigan())
    loop {
      expect_position(tab, game)
      expect_marked(tab, "offered", game.spots().filter(spot => is_open(game, spot)))
      expect tab.count(css(".gold, .paired, .left-over")) == 0
      if game.winner() is not none { break }
      move_at_random(tab, edit game, edit rng)
    }

    all_steps.extend(game.yarn)
  }

  // The matches would say nothing of a spot that no strand went to. If a change to the patterns
  // leaves one out, try another seed.
  for spot in every_spot { expect all_steps.has(spot) }
}

test "each button and each cuff is where its lines end, with nine to twelve sleeves" {
  set_time_limit(120s)
  tab = open_for_two()
  tab.resize(each(1280, 390), 800)
  for at, title in ["Tight Knit", "First Fitting", "Hand-Me-Down", "The Kraken"] {
    click_all(tab, ["Patterns", title])
    sleeve_count = 9 + at
    board = tab.bounding_box(css(".board > svg"))
    for spot in every_spot[..8 + sleeve_count] {
      down = if spot is :arm(_) { 290.0 / 790.0 } else { 545.0 / 790.0 }
      x = board.x + across(spot, sleeve_count) * board.width
      dot = BoundingBox { x, y: board.y + down * board.height, width: 1.0, height: 1.0 }
      expect tab.bounding_box(title_of(spot)).overlaps(dot)
      if spot is :sleeve(sleeve) {
        expect tab.bounding_box(css(".wool[stroke='url(#knit-{sleeve})'] + .cuff")).overlaps(dot)
      }
    }
  }
}
