import random
import ./game { fits_in_play }
import ./helpers { fit, game_after, most_pinned, random_game, random_ribbons }
import ./strategy { winning_steps }

test "the first arm is shown as left over if it can be" {
  game = game_after([fit(0, 0), fit(1, 0), fit(2, 1)], [])
  expect Revealed(game, [], Spot.arm(0)).gold == [fit(1, 0), fit(2, 1)]
  expect Revealed(game, [], Spot.arm(1)).gold == [fit(0, 0), fit(2, 1)]
  expect not Revealed(game, [], Spot.arm(2)).left_over().has(:arm(2))
}

test "the yarn's end has a ribbon just when a step wins, and the ribbon is such a step" (
  seed: Int,
) {
  var rng = random.new(seed)
  game = random_game(edit rng, each(10, 16, 24), each(1, 2, 5))
  next_step = rng.choice(game.steps())
  winning = winning_steps(game.fits, game.yarn)
  pointed = Revealed(game, [], next_step).partner_of_end()
  expect if pointed is some(to) { winning.has(to) } else { winning.is_empty() }
  if next_step is some(to) and winning.has(to) { expect pointed == to }
}

test "a pinned ribbon stays though the next step didn't follow it, and the rest agree with that step" {
  game = game_after([fit(0, 0), fit(0, 1), fit(1, 2), fit(1, 3)], [:arm(0)])
  expect Revealed(game, [fit(0, 0)], Spot.sleeve(1)).partner_of_end() == :sleeve(0)
  expect Revealed(game, [fit(1, 3)], Spot.sleeve(1)).gold == [fit(0, 1), fit(1, 3)]
}

test "a pinned ribbon gives way where it would show a losing step as a winning one" {
  game = game_after([fit(0, 0), fit(1, 0), fit(2, 1), fit(2, 2)], [:arm(0)])
  expect Revealed(game, [fit(0, 0), fit(2, 2)], Spot.sleeve(0)).gold == [fit(1, 0), fit(2, 2)]
}

test "whatever is pinned, the yarn's end tells who's ahead, and as many stay as then can" (
  seed: Int,
) {
  var rng = random.new(seed)
  game = random_game(edit rng, each(10, 16, 22), each(0, 1, 2, 5))
  var fits = fits_in_play(game)
  pinned = random_ribbons(edit rng, fits, rng.between(1, 8))
  revealed = Revealed(game, pinned, rng.choice(game.steps()))
  if game.yarn.last() is some(end) {
    winning = winning_steps(game.fits, game.yarn)
    expect if revealed.partner_of_end() is some(to) { winning.has(to) } else { winning.is_empty() }
    if winning.is_empty() { fits.retain(fit => not fit.touches(end)) }
  }

  expect (revealed.gold.size, revealed.gold.count(pair => pinned.has(pair)))
    == most_pinned(fits, pinned, 0, [])
}
