import random
import ./fits { Arm, Fit, Sleeve, Spot }
import ./game { Cardigan, Game }

pub fn fit(arm: Arm, sleeve: Sleeve) -> Fit { Fit { arm, sleeve } }

// Two arms that both fit the same two sleeves.
pub const square: List<Fit> = [fit(0, 0), fit(0, 1), fit(1, 0), fit(1, 1)]

// A yarn through every arm and the first eight sleeves, and the fits that it follows.
pub const longest_yarn: List<Spot> =
  List.filled_by(16, n => if n % 2 == 0 { Spot.arm(n / 2) } else { Spot.sleeve(n / 2) })

pub const longest_yarns_fits: List<Fit> = List.filled_by(15, n => fit((n + 1) / 2, n / 2))

// A match on a cardigan of twelve sleeves, after these steps.
pub fn game_after(fits: [Fit], yarn: [Spot]) -> Game {
  var game = Game(Cardigan { sleeve_count: 12, fits })
  for spot in yarn { expect game.step(spot) }
  game
}

// A match on a cardigan of this many random fits, after up to `length` random steps.
pub fn random_game(edit rng: random.Rng, fit_count: Int, length: Int) -> Game {
  sleeve_count = rng.between(9, 12)
  var fits = Set<Fit>()
  while fits.size < fit_count { _ = fits.add(fit(rng.below(8), rng.below(sleeve_count))) }
  var game = Game(Cardigan { sleeve_count, fits: fits.keys() })
  for _ in 0..length {
    if rng.choice(game.steps()) is some(to) { expect game.step(to) }
  }

  game
}

// The spots that the yarn has left behind, worked out apart from the page's own rules.
pub fn behind(position: Game) -> [Spot] { position.yarn[..max(position.yarn.size - 1, 0)] }

// The fits that are still in play, worked out in the same way.
pub fn left_of(position: Game) -> List<Fit> {
  position.fits.filter(fit => not behind(position).any(spot => fit.touches(spot)))
}

// Tries every way of dressing the arms from `arm` on, in the sleeves that aren't taken.
pub fn most_pairs(fits: [Fit], arm: Int, taken: [Int]) -> Int {
  if arm == 8 { return 0 }
  var most = most_pairs(fits, arm + 1, taken)
  for sleeve in 0..12 {
    if fits.has(fit(arm, sleeve)) and not taken.has(sleeve) {
      most = max(most, 1 + most_pairs(fits, arm + 1, taken + [sleeve]))
    }
  }

  most
}

// Ribbons on these fits, pinned in a random order until there's no room or `most` are on.
pub fn random_ribbons(edit rng: random.Rng, fits: [Fit], most: Int) -> List<Fit> {
  var ribbons = List<Fit>()
  for next in rng.sample(fits, fits.size) {
    is_free = ribbons.all(ribbon => ribbon.arm != next.arm and ribbon.sleeve != next.sleeve)
    if is_free and ribbons.size < most { ribbons.push(next) }
  }

  ribbons
}

// Every chain that goes on from these links at this arm, found by trying each way.
fn chains_from(fits: [Fit], ribbons: [Fit], links: [Fit], arm: Arm) -> List<List<Fit>> {
  var found = List<List<Fit>>()
  for next in fits {
    if next.arm != arm or links.any(link => link.sleeve == next.sleeve) { continue }
    if ribbons.first_where(ribbon => ribbon.sleeve == next.sleeve) is some(ribbon) {
      found.append(chains_from(fits, ribbons, links + [next], ribbon.arm))
    } else {
      found.push(links + [next])
    }
  }

  found
}

pub fn shortest_chains(fits: [Fit], ribbons: [Fit]) -> List<List<Fit>> {
  var all = List<List<Fit>>()
  for arm in 0..8 {
    if ribbons.all(ribbon => ribbon.arm != arm) { all.append(chains_from(fits, ribbons, [], arm)) }
  }

  least = all.map(chain => chain.size).min()
  all.filter(chain => chain.size == least)
}

// The most pairs that there can be, and then the most of them that can be pinned ones. It tries
// every way of dressing the arms from `arm` on, in the sleeves that aren't taken.
pub fn most_pinned(fits: [Fit], pinned: [Fit], arm: Int, taken: [Int]) -> (Int, Int) {
  if arm == 8 { return (0, 0) }
  var best = most_pinned(fits, pinned, arm + 1, taken)
  for next in fits {
    if next.arm != arm or taken.has(next.sleeve) { continue }
    (size, count) = most_pinned(fits, pinned, arm + 1, taken + [next.sleeve])
    best = max(best, (size + 1, count + Int(pinned.has(next))))
  }

  best
}
