import ./rules/helpers { fit, game_after }

test "a match that dresses every arm says so" {
  chain = List.filled_by(15, n => fit((n + 1) / 2, n / 2))
  yarn = List.filled_by(16, n => if n % 2 == 0 { Spot.arm(n / 2) } else { Spot.sleeve(n / 2) })
  game = game_after(chain, yarn)
  expect ending(game) == "All eight arms are dressed, so there's none left to choose."
  expect remark(game) == "Every arm! I'm so warm."
}
