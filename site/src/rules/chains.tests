import random
import ./helpers { fit, most_pairs, random_game, random_ribbons, shortest_chains }

expect shortest_chain([], []) is none

test "a chain can run through every arm" {
  ribbons = List.filled_by(7, n => fit(n + 1, n))
  links = List.filled_by(8, n => fit(n, n))
  expect shortest_chain(links.reversed() + ribbons, ribbons) == links
  expect swapped(ribbons, links) == links
}

test "a short chain is preferred to a long one that's listed first" {
  fits = [fit(0, 0), fit(1, 0), fit(1, 1), fit(7, 11)]
  expect shortest_chain(fits, [fit(1, 0)]) == [fit(7, 11)]
}

test "swapping along shortest chains gains a ribbon each time, up to a largest pairing" (
  seed: Int,
) {
  var rng = random.new(seed)
  fits = random_game(edit rng, each(8, 14, 22), 0).fits
  var ribbons = random_ribbons(edit rng, fits, each(3, 8))
  while shortest_chain(fits, ribbons) is some(chain) {
    expect shortest_chains(fits, ribbons).has(chain)
    before = ribbons.size
    ribbons = swapped(ribbons, chain)
    expect ribbons.size == before + 1 and most_pairs(ribbons, 0, []) == ribbons.size
  }

  expect ribbons.size == most_pairs(fits, 0, [])
}
