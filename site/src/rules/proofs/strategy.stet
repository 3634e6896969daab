// Why a step wins exactly when it goes to a spare spot.
part of strategy

// Each step uses up a spot, so every match ends.
pub spec fn room_left(yarn: [Spot]) -> Int { every_spot.count(spot => not yarn.has(spot)) }

pub proof fn a_step_leaves_less_room(yarn: [Spot], to: Spot) {
  require not yarn.has(to)
  claim room_left(yarn + [to]) < room_left(yarn)

  prove every_spot[to.index()] == to
}

// Whoever has to step from a spot that a largest pairing leaves out can be answered every time.
pub proof fn stepping_from_spare_loses(fits: [Fit], yarn: [Spot], end: Spot, pairs: [Fit]) {
  require not yarn.has(end) and is_largest(free(fits, yarn), pairs)
  require every pair in pairs { not pair.touches(end) }
  claim not can_win(fits, yarn + [end])
  decreases pairs.size

  prove every to: Spot {
    if may_step(fits, yarn + [end], to) { can_win(fits, yarn + [end] + [to]) }
  } by {
    if Fit.between(end, to) is some(taken) {
      no_fit_is_left_over(free(fits, yarn), pairs, taken)
      if pairs.find_where(pair => pair.touches(to)) is some(at) {
        answer = pairs[at].across_from(to)
        rest_is_largest(fits, yarn, end, to, taken, pairs, at)
        stepping_from_spare_loses(fits, yarn + [end] + [to], answer, pairs.without(at))
        prove may_step(fits, yarn + [end] + [to], answer)
      }
    }
  }
}

// If a fit could join some pairs, they're fewer than a largest pairing has.
proof fn room_for_one_more(fits: [Fit], largest: [Fit], pairs: [Fit], fit: Fit) {
  require is_largest(fits, largest) and is_pairing(fits, pairs) and fits.has(fit)
  require every pair in pairs { pair.arm != fit.arm and pair.sleeve != fit.sleeve }
  claim pairs.size < largest.size

  pigeonhole_in_range(pairs, pair => pair.arm, 0, arm_count)
  prove is_pairing(fits, pairs + [fit])
}

proof fn no_fit_is_left_over(fits: [Fit], pairs: [Fit], fit: Fit) {
  require is_largest(fits, pairs) and fits.has(fit)
  claim any pair in pairs { pair.arm == fit.arm or pair.sleeve == fit.sleeve }

  if every pair in pairs { pair.arm != fit.arm and pair.sleeve != fit.sleeve } {
    room_for_one_more(fits, pairs, pairs, fit)
  }
}

// A step from a spare spot breaks up one pair, and the others are a largest pairing of what's left.
proof fn rest_is_largest(
  fits: [Fit],
  yarn: [Spot],
  end: Spot,
  to: Spot,
  taken: Fit,
  pairs: [Fit],
  at: Int,
) {
  require is_largest(free(fits, yarn), pairs) and 0 <= at < pairs.size and pairs[at].touches(to)
  require every pair in pairs { not pair.touches(end) }
  require Fit.between(end, to) == taken and free(fits, yarn).has(taken)
  claim is_largest(free(fits, yarn + [end] + [to]), pairs.without(at))

  rest = free(fits, yarn + [end] + [to])
  dropping_a_pair(free(fits, yarn), pairs, at)
  prove every other: List<Fit> {
    if is_pairing(rest, other) { other.size < pairs.size }
  } by {
    room_for_one_more(free(fits, yarn), pairs, other, taken)
  }
}

// The mover can win exactly if the largest pairing shrinks without the yarn's end. Its partner is
// then spare, and if it doesn't shrink, the end itself is.
proof fn pairings_decide(fits: [Fit], yarn: [Spot], end: Spot, with_it: [Fit], without_it: [Fit]) {
  require is_largest(free(fits, yarn), with_it)
  require is_largest(free(fits, yarn + [end]), without_it)
  claim if not yarn.has(end) {
    can_win(fits, yarn + [end]) == (without_it.size != with_it.size)
  }

  if yarn.has(end) { return }
  pigeonhole_in_range(with_it, pair => pair.arm, 0, arm_count)
  pigeonhole_in_range(without_it, pair => pair.arm, 0, arm_count)
  prove is_pairing(free(fits, yarn), without_it)
  if without_it.size == with_it.size {
    stepping_from_spare_loses(fits, yarn, end, without_it)
  } else if with_it.find_where(pair => pair.touches(end)) is some(at) {
    answer = with_it[at].across_from(end)
    dropping_a_pair(free(fits, yarn), with_it, at)
    stepping_from_spare_loses(fits, yarn + [end], answer, with_it.without(at))
  } else {
    prove is_pairing(free(fits, yarn + [end]), with_it)
  }
}
