import random
import ./helpers { fit, most_pinned, random_game, random_ribbons }

test "a ribbon stays in place of one that's merely as good, but not at the cost of a pair" {
  expect largest_built_on([fit(0, 0), fit(0, 1)], [fit(0, 1)]) == [fit(0, 1)]
  pairs = largest_built_on([fit(0, 0), fit(0, 1), fit(1, 1)], [fit(0, 1)])
  expect pairs.sorted_by(pair => pair.arm) == [fit(0, 0), fit(1, 1)]
}

test "the lesson's own pairs make way before a ribbon does" {
  fits = [fit(0, 0), fit(0, 3), fit(1, 1), fit(1, 0), fit(2, 1), fit(2, 2)]
  pairs = largest_built_on(fits, [fit(2, 1)])
  expect pairs.sorted_by(pair => pair.arm) == [fit(0, 3), fit(1, 0), fit(2, 1)]
}

test "as many ribbons stay as an exhaustive search can keep" (seed: Int) {
  var rng = random.new(seed)
  fits = random_game(edit rng, each(10, 16, 22), 0).fits
  pinned = random_ribbons(edit rng, fits, each(2, 5, 8))
  pairs = largest_built_on(fits, pinned)
  expect (pairs.size, pairs.count(pair => pinned.has(pair))) == most_pinned(fits, pinned, 0, [])
}

test "with nothing pinned, it's the plain largest pairing" (fits: List<Fit>) {
  expect largest_built_on(fits, []) == largest_pairing(fits)
}
