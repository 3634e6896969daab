import random
import ./helpers { fit, game_after, random_game }
import ./strategy { winning_steps }

test "the first arm is shown as left over if it can be" {
  game = game_after([fit(0, 0), fit(1, 0), fit(2, 1)], [])
  expect Revealed(game, Spot.arm(0)).pairs == [fit(1, 0), fit(2, 1)]
  expect Revealed(game, Spot.arm(1)).pairs == [fit(0, 0), fit(2, 1)]
  expect not Revealed(game, Spot.arm(2)).left_over().has(:arm(2))
}

test "the yarn's end has a ribbon just when a step wins, and the ribbon is such a step" (
  seed: Int,
) {
  var rng = random.new(seed)
  game = random_game(edit rng, each(10, 16, 24), each(1, 2, 5))
  next_step = rng.choice(game.steps())
  winning = winning_steps(game.fits, game.yarn)
  ribbon = Revealed(game, next_step).ribbon()
  expect if ribbon is some(to) { winning.has(to) } else { winning.is_empty() }
  if next_step is some(to) and winning.has(to) { expect ribbon == to }
}
