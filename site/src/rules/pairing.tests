import ./helpers { fit, most_pairs }

expect largest_pairing([]) == []

test "an arm gives up its sleeve when it has another" {
  pairs = largest_pairing([fit(0, 0), fit(0, 1), fit(1, 1), fit(1, 2), fit(2, 0)])
  expect pairs.sorted_by(pair => pair.arm) == [fit(0, 1), fit(1, 2), fit(2, 0)]
  expect partner(pairs, :arm(2)) == :sleeve(0) and partner(pairs, :sleeve(1)) == :arm(0)
  expect partner(pairs, :arm(3)) is none
}

test "the pairing is as large as an exhaustive search finds" (fits: List<Fit>) {
  few = fits[..min(fits.size, 20)]
  expect largest_pairing(few).size == most_pairs(few, 0, [])
}
