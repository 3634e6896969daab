import ./foresight { favorite }
import ./game { Game }
import ./helpers { fit }

fn expect_every_spot_to_fit(cardigan: Cardigan) {
  expect Game(cardigan).spots().all(spot => cardigan.fits.any(one => one.touches(spot)))
  expect Set.of(cardigan.fits).size == cardigan.fits.size
}

test "a pattern's words are read as the fits of its arms" {
  cardigan = Pattern.sunday_best.cardigan()
  expect cardigan.sleeve_count == 10 and cardigan.fits.size == 20
  expect cardigan.fits[..3] == [fit(0, 1), fit(0, 2), fit(1, 0)]
}

test "the player can force a win on every pattern" {
  for pattern in Pattern.all {
    expect favorite(Game(pattern.cardigan())) == pattern.side
    expect_every_spot_to_fit(pattern.cardigan())
  }
}

test "the rag bag leaves no arm or sleeve without a fit" (seed: Int) {
  expect_every_spot_to_fit(from_rag_bag(seed))
}

test "the rag bag favors each side about as often" {
  favorites = List.filled_by(60, seed => favorite(Game(from_rag_bag(seed))))
  expect 15 <= favorites.count(side => side == :arms) <= 45
}
