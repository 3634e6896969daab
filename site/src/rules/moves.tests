import ./helpers { fit, game_after, square }

test "a move can be read back from the positions on either side of it" {
  game = game_after(square, [:arm(0)])
  move = each(Move.step(:sleeve(1)), Move.alter(fit(0, 1)), Move.alter(fit(5, 5)))
  expect move.made_in(game) is some(next) and Move.between(game, next) == move
}

test "a move that breaks a rule leads nowhere" {
  game = game_after(square, [:arm(0), :sleeve(0)])
  expect each(Move.step(:arm(0)), Move.step(:arm(2)), Move.alter(fit(0, 1))).made_in(game) is none
}
