// How the size of a largest pairing changes with the fits.
part of pairing

spec fn largest_size_up_to(fits: [Fit], limit: Int) -> Int {
  if limit <= 0 { return 0 }
  if any pairs: List<Fit> { is_pairing(fits, pairs) and pairs.size == limit } { return limit }
  largest_size_up_to(fits, limit - 1)
}

proof fn some_pairing_has_that_size(fits: [Fit], limit: Int) {
  claim any pairs: List<Fit> {
    is_pairing(fits, pairs) and pairs.size == largest_size_up_to(fits, limit)
  }

  claim every pairs: List<Fit> {
    if is_pairing(fits, pairs) and pairs.size <= limit {
      pairs.size <= largest_size_up_to(fits, limit)
    }
  }

  prove is_pairing(fits, [])

  if limit > 0 { some_pairing_has_that_size(fits, limit - 1) }
}

pub proof fn none_is_larger(fits: [Fit], pairs: [Fit]) {
  require is_pairing(fits, pairs)
  claim pairs.size <= largest_size(fits)
  claim if is_largest(fits, pairs) { pairs.size == largest_size(fits) }

  pigeonhole_in_range(pairs, pair => pair.arm, 0, arm_count)
}

pub proof fn one_is_largest(fits: [Fit]) {
  claim any pairs: List<Fit> { is_largest(fits, pairs) }

  some_pairing_has_that_size(fits, arm_count)
  prove every pairs: List<Fit> {
    if is_pairing(fits, pairs) { pairs.size <= largest_size(fits) }
  } by {
    none_is_larger(fits, pairs)
  }
}

pub proof fn dropping_a_pair(fits: [Fit], pairs: [Fit], at: Int) {
  require is_pairing(fits, pairs) and 0 <= at < pairs.size
  claim is_pairing(fits, pairs.without(at))
  claim every pair in pairs.without(at) {
    pairs.has(pair) and pair.arm != pairs[at].arm and pair.sleeve != pairs[at].sleeve
  }
}

pub proof fn more_fits_lose_no_pair(fewer: [Fit], more: [Fit]) {
  require every fit in fewer { more.has(fit) }
  claim largest_size(fewer) <= largest_size(more)

  one_is_largest(fewer)
  prove every pairs: List<Fit> {
    if is_largest(fewer, pairs) { largest_size(fewer) <= largest_size(more) }
  } by {
    none_is_larger(fewer, pairs)
  }
}

// However many fits are lost at one spot, that costs at most one pair.
pub proof fn a_spot_is_worth_one_pair(fits: [Fit], kept: [Fit], spot: Spot) {
  require every fit in fits { kept.has(fit) or fit.touches(spot) }
  claim largest_size(fits) <= largest_size(kept) + 1

  one_is_largest(fits)
  prove every pairs: List<Fit> {
    if is_largest(fits, pairs) { largest_size(fits) <= largest_size(kept) + 1 }
  } by {
    if pairs.find_where(pair => pair.touches(spot)) is some(at) {
      none_is_larger(kept, pairs.without(at))
    } else {
      none_is_larger(kept, pairs)
    }
  }
}
