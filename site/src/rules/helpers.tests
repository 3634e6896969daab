import random
import ./fits { Arm, Fit, Sleeve, Spot }
import ./game { Cardigan, Game }

pub fn fit(arm: Arm, sleeve: Sleeve) -> Fit { Fit { arm, sleeve } }

// A match on a cardigan of twelve sleeves, after these steps.
pub fn game_after(fits: [Fit], yarn: [Spot]) -> Game {
  var game = Game(Cardigan { sleeve_count: 12, fits })
  for spot in yarn { expect game.step(spot) }
  game
}

// A match on a cardigan of this many random fits, after up to `length` random steps.
pub fn random_game(edit rng: random.Rng, fit_count: Int, length: Int) -> Game {
  sleeve_count = rng.between(9, 12)
  var fits = Set<Fit>()
  while fits.size < fit_count { _ = fits.add(fit(rng.below(8), rng.below(sleeve_count))) }
  var game = Game(Cardigan { sleeve_count, fits: fits.keys() })
  for _ in 0..length {
    if rng.choice(game.steps()) is some(to) { expect game.step(to) }
  }

  game
}

// Tries every way of dressing the arms from `arm` on, in the sleeves that aren't taken.
pub fn most_pairs(fits: [Fit], arm: Int, taken: [Int]) -> Int {
  if arm == 8 { return 0 }
  var most = most_pairs(fits, arm + 1, taken)
  for sleeve in 0..12 {
    if fits.has(fit(arm, sleeve)) and not taken.has(sleeve) {
      most = max(most, 1 + most_pairs(fits, arm + 1, taken + [sleeve]))
    }
  }

  most
}
