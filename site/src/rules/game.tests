import ./helpers { fit, game_after, longest_yarn, longest_yarns_fits, square }

test "the yarn begins at any arm, and at no sleeve" {
  var game = game_after(square, [])
  expect game.steps().size == 8 and game.mover() == :arms
  expect not game.step(:sleeve(0))
  expect game.step(:arm(7)) and game.mover() == :sleeves
}

test "a step has to follow a fit to somewhere new" {
  var game = game_after(square, [:arm(0), :sleeve(0)])
  expect game.steps() == [:arm(1)]
  expect not game.step(:arm(0)) and not game.step(:arm(2)) and not game.step(:sleeve(1))
}

test "a tailor alters once, and still has to step" {
  var game = game_after(square, [:arm(0)])
  expect game.alter(fit(0, 1))
  expect game.alterations == [Alteration { side: :sleeves, change: :snip, fit: fit(0, 1) }]
  expect game.mover() == :sleeves and game.steps() == [:sleeve(0)]
  expect not game.alter(fit(5, 5))
}

test "an alteration can't touch what the yarn has passed, or take the tailor's own last fit" {
  game = game_after(square, [:arm(0), :sleeve(0)])
  expect not game.can_alter(each(fit(0, 0), fit(0, 1), fit(0, 5), fit(1, 0)))
  expect game.can_alter(each(fit(1, 1), fit(4, 0), fit(4, 4)))
}

test "a fit can't be sewn to a sleeve that the cardigan doesn't have" {
  game = Game(Cardigan { sleeve_count: 9, fits: square })
  expect game.can_alter(fit(0, 8)) and not game.can_alter(fit(0, 9))
}

test "a tailor without a fit can sew one once, and loses the next time" {
  var game = game_after([], [:arm(0)])
  expect game.winner() is none and not game.alter(fit(1, 1))
  expect game.alter(fit(0, 3)) and game.step(:sleeve(3)) and game.winner() is none
  expect game.alter(fit(1, 3)) and game.step(:arm(1))
  expect game.winner() == :arms
}

test "an alteration is no help once all eight arms are dressed" {
  game = game_after(longest_yarns_fits, longest_yarn)
  expect game.has_alteration(:arms) and game.winner() == :sleeves
}

test "a stuck tailor can sew right up to the eighth arm and the eighth sleeve" {
  length = each(1..16)
  var game = game_after(longest_yarns_fits[..length - 1], longest_yarn[..length])
  expect game.steps() == [] and game.winner() is none
  expect game.alter(longest_yarns_fits[length - 1])
}
