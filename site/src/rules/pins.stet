// The ribbons that a player pins, to hold a pairing of their own.
import ./fits { Fit }
import ./game { Game, fits_in_play, in_play }
import ./pairing { is_pairing }

// Each ribbon lies on a current fit that's in play, and no two share an end.
pub spec fn may_pin(game: Game, pinned: [Fit]) -> Bool {
  opaque

  is_pairing(in_play(game), pinned)
}

pub fn can_pin(game: Game, pinned: [Fit]) -> Bool {
  claim result == may_pin(game, pinned)

  fits = fits_in_play(game)
  every at, ribbon in pinned {
    fits.has(ribbon) and every earlier in 0..at { are_apart(pinned[earlier], ribbon) }
  }
}

pub fn are_apart(a: Fit, b: Fit) -> Bool { a.arm != b.arm and a.sleeve != b.sleeve }

// Choosing a pinned pair unpins it. Any other is pinned, in place of the ribbons at its ends.
pub fn after_choosing(pinned: [Fit], pair: Fit) -> List<Fit> {
  claim result.has(pair) != pinned.has(pair)
  claim every other: Fit {
    other == pair or result.has(other) == (pinned.has(other) and are_apart(other, pair))
  }

  claim every game: Game {
    if may_pin(game, pinned) and may_pin(game, [pair]) { may_pin(game, result) }
  }

  others = pinned.filter(ribbon => are_apart(ribbon, pair))
  if pinned.has(pair) { others } else { others + [pair] }
}

// The ribbons that stay on once the match has reached this position.
pub fn staying_in(game: Game, pinned: [Fit]) -> List<Fit> {
  proved require pinned.all_distinct(ribbon => ribbon.arm)
    and pinned.all_distinct(ribbon => ribbon.sleeve)
  claim may_pin(game, result)
  claim every fit: Fit {
    result.has(fit) == (pinned.has(fit) and game.fits.has(fit) and game.is_in_play(fit))
  }

  fits = fits_in_play(game)
  pinned.filter(ribbon => fits.has(ribbon))
}
