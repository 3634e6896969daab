// Finds a largest pairing of arms with sleeves, which mathematicians call a maximum matching.
import ./fits { Arm, Fit, Sleeve, Spot, arm_count, most_sleeves }

part proofs/pairing
part proofs/pairing_sizes

// Which sleeves a search has tried so far.
type Tried = [Bool; most_sleeves]

// Each pair is a fit, and no two pairs share an arm or a sleeve.
pub spec fn is_pairing(fits: [Fit], pairs: [Fit]) -> Bool {
  (every pair in pairs { fits.has(pair) })
    and pairs.all_distinct(pair => pair.arm)
    and pairs.all_distinct(pair => pair.sleeve)
}

pub spec fn is_largest(fits: [Fit], pairs: [Fit]) -> Bool {
  is_pairing(fits, pairs) and every other: List<Fit> {
    if is_pairing(fits, other) { other.size <= pairs.size }
  }
}

// How many pairs a largest pairing has.
pub spec fn largest_size(fits: [Fit]) -> Int {
  opaque

  largest_size_up_to(fits, arm_count)
}

pub fn largest_pairing(fits: [Fit]) -> List<Fit> {
  claim is_largest(fits, result)
  claim terminates
  claim never panics except ["deep recursion"]

  var pairs = List<Fit>()
  loop {
    decreases arm_count - pairs.size

    pairs = with_one_more(fits, pairs) else return pairs
    proof pigeonhole_in_range(pairs, pair => pair.arm, 0, arm_count)
  }
}

// Tries to dress each bare arm in turn, and stops at the first that can be.
fn with_one_more(fits: [Fit], pairs: [Fit]) -> List<Fit>? {
  proved require is_pairing(fits, pairs)
  claim if result is some(more) {
    is_pairing(fits, more) and more.size == pairs.size + 1
  } else {
    is_largest(fits, pairs)
  }

  var tried = [false; most_sleeves]
  for fit in fits {
    // A sleeve that was no use to one arm is no use to the next, so they all share `tried`.
    invariant every sleeve in 0..most_sleeves {
      if tried[sleeve] { is_dead_end(fits, pairs, tried, sleeve) }
    }

    if not is_dressed(pairs, fit.arm) and dress(fits, pairs, fit.arm, edit tried) is some(more) {
      return more
    }
  }

  proof dead_ends_make_it_largest(fits, pairs, tried)
  none
}

pub fn is_dressed(pairs: [Fit], arm: Arm) -> Bool { pairs.any(pair => pair.arm == arm) }
pub fn is_worn(pairs: [Fit], sleeve: Sleeve) -> Bool { pairs.any(pair => pair.sleeve == sleeve) }

// Finds a sleeve for a bare arm. It may take another arm's, if that one can be dressed again.
fn dress(fits: [Fit], pairs: [Fit], arm: Arm, edit tried: Tried) -> List<Fit>? {
  proved require is_pairing(fits, pairs) and not is_dressed(pairs, arm)
  claim if result is some(more) {
    is_pairing(fits, more) and more.size == pairs.size + 1
  } else {
    has_tried_all(fits, tried, arm) and adds_dead_ends(fits, pairs, old tried, tried)
  }

  decreases untried(tried)

  for fit in fits {
    invariant adds_dead_ends(fits, pairs, old tried, tried)

    if fit.arm != arm or tried[fit.sleeve] { continue }
    tried[fit.sleeve] = true
    at = pairs.find_where(pair => pair.sleeve == fit.sleeve) else return pairs + [fit]
    var swapped: List<Fit> = copy pairs
    swapped[at] = fit
    if dress(fits, swapped, pairs[at].arm, edit tried) is some(more) { return more }
  }

  none
}

// The spot that this one is paired with.
pub fn partner(pairs: [Fit], spot: Spot) -> Spot? {
  claim if result is some(other) {
    other != spot and any pair in pairs { pair.touches(spot) and pair.touches(other) }
  } else {
    every pair in pairs { not pair.touches(spot) }
  }

  pairs.first_where(pair => pair.touches(spot)).map(pair => pair.across_from(spot))
}
