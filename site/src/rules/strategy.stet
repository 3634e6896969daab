// How a largest pairing decides the game, as long as nobody alters a fit.
//
// Call an unvisited spot "spare" if some largest pairing of the unvisited spots leaves it out. A
// step wins exactly when it goes to a spare spot.
import ./fits {
  Fit, Side, SleeveCount, Spot, altered, arm_count, arms_run_out, every_spot, how_many, may_step,
  one_is_left, steps,
}
import ./pairing { dropping_a_pair, is_largest, is_pairing, largest_pairing, largest_size }

part proofs/spare_spots
part proofs/strategy

// What it means to have a won position, with no mention of pairings: the mover has a step after
// which the other tailor doesn't have a won position. So a tailor with no step has lost.
pub spec fn can_win(fits: [Fit], yarn: [Spot]) -> Bool {
  decreases room_left(yarn)

  prove every to: Spot {
    if not yarn.has(to) { room_left(yarn + [to]) < room_left(yarn) }
  } by {
    a_step_leaves_less_room(yarn, to)
  }

  any to: Spot { may_step(fits, yarn, to) and not can_win(fits, yarn + [to]) }
}

// The fits whose arm and sleeve are both unvisited.
pub spec fn free(fits: [Fit], yarn: [Spot]) -> [Fit] {
  fits.filter(fit => not yarn.has(:arm(fit.arm)) and not yarn.has(:sleeve(fit.sleeve)))
}

pub fn free_fits(fits: [Fit], yarn: [Spot]) -> List<Fit> {
  claim result == free(fits, yarn)

  fits.filter(fit => not yarn.has(:arm(fit.arm)) and not yarn.has(:sleeve(fit.sleeve)))
}

pub fn is_spare(fits: [Fit], yarn: [Spot], spot: Spot) -> Bool {
  claim if not yarn.has(spot) { result == not can_win(fits, yarn + [spot]) }

  with_it = largest_pairing(free_fits(fits, yarn))
  without_it = largest_pairing(free_fits(fits, yarn + [spot]))
  proof pairings_decide(fits, yarn, spot, with_it, without_it)
  without_it.size == with_it.size
}

pub fn winning_steps(fits: [Fit], yarn: [Spot]) -> List<Spot> {
  claim every to: Spot {
    result.has(to) == (may_step(fits, yarn, to) and not can_win(fits, yarn + [to]))
  }

  claim result.is_empty() == not can_win(fits, yarn)
  claim terminates

  steps(fits, yarn).filter(to => is_spare(fits, yarn, to))
}
