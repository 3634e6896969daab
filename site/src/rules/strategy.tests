import ./helpers { fit }

test "of two arms that share one sleeve, either is spare, and so is an arm with no fit" {
  fits = [fit(0, 0), fit(1, 0), fit(2, 1), fit(3, 2), fit(4, 3), fit(5, 4), fit(6, 5)]
  expect winning_steps(fits, []) == [:arm(0), :arm(1), :arm(7)]
}

test "along a chain, the tailor who would take the last step wins" {
  chain = [fit(0, 0), fit(1, 0), fit(1, 1), fit(0, 2), fit(2, 2)]
  expect winning_steps(chain, [:arm(0)]) == [:sleeve(0)]
  expect winning_steps(chain, [:arm(0), :sleeve(0)]) == []
  expect winning_steps(chain, [:arm(0), :sleeve(2)]) == [:arm(2)]
}
