// What a step or an alteration does to the largest pairing of the unvisited spots.
part of strategy

pub spec fn pairs_left(fits: [Fit], yarn: [Spot]) -> Int {
  opaque

  largest_size(free(fits, yarn))
}

// A winning step costs no pair, and any other costs one.
pub proof fn cost_of_a_step(fits: [Fit], yarn: [Spot], to: Spot) {
  require not yarn.has(to)
  claim pairs_left(fits, yarn + [to]) == pairs_left(fits, yarn) - Int(can_win(fits, yarn + [to]))

  before = free(fits, yarn)
  after = free(fits, yarn + [to])
  pairing.more_fits_lose_no_pair(after, before)
  pairing.a_spot_is_worth_one_pair(before, after, to)
  pairing.one_is_largest(before)
  pairing.one_is_largest(after)
  prove every with_it: List<Fit> {
    every without_it: List<Fit> {
      if is_largest(before, with_it) and is_largest(after, without_it) {
        can_win(fits, yarn + [to]) == (largest_size(after) != largest_size(before))
      }
    }
  } by {
    pairing.none_is_larger(before, with_it)
    pairing.none_is_larger(after, without_it)
    pairings_decide(fits, yarn, to, with_it, without_it)
  }
}

// An alteration gains at most one pair, and none if it's at the yarn's end.
pub proof fn gain_of_an_alteration(fits: [Fit], yarn: [Spot], fit: Fit) {
  claim pairs_left(altered(fits, fit), yarn) <= pairs_left(fits, yarn) + 1
  claim if yarn.has(:arm(fit.arm)) or yarn.has(:sleeve(fit.sleeve)) {
    pairs_left(altered(fits, fit), yarn) == pairs_left(fits, yarn)
  }

  before = free(fits, yarn)
  after = free(altered(fits, fit), yarn)
  pairing.a_spot_is_worth_one_pair(after, before, :arm(fit.arm))
  if yarn.has(:arm(fit.arm)) or yarn.has(:sleeve(fit.sleeve)) {
    pairing.more_fits_lose_no_pair(before, after)
    pairing.more_fits_lose_no_pair(after, before)
  }
}

spec fn ends_on(side: Side, pairs: [Fit]) -> [Spot] {
  pairs.map(pair => if side == :arms { Spot.arm(pair.arm) } else { Spot.sleeve(pair.sleeve) })
}

pub proof fn each_pair_takes_an_arm(fits: [Fit], yarn: [Spot]) {
  require yarn.all_distinct(spot => spot)
  claim how_many(:arms, yarn) + pairs_left(fits, yarn) <= arm_count

  pairing.one_is_largest(free(fits, yarn))
  prove every pairs: List<Fit> {
    if is_largest(free(fits, yarn), pairs) {
      how_many(:arms, yarn) + pairs_left(fits, yarn) <= arm_count
    }
  } by {
    pairing.none_is_larger(free(fits, yarn), pairs)
    arms_run_out(yarn + ends_on(:arms, pairs))
  }
}

// How many of a side's unvisited spots a largest pairing leaves out.
pub spec fn spare_count(side: Side, sleeve_count: SleeveCount, fits: [Fit], yarn: [Spot]) -> Int {
  total = if side == :arms { arm_count } else { sleeve_count }
  total - how_many(side, yarn) - pairs_left(fits, yarn)
}

// An unvisited spot that it would win to reach, whether or not a fit leads there.
pub spec fn is_refuge(sleeve_count: SleeveCount, fits: [Fit], yarn: [Spot], spot: Spot) -> Bool {
  spot.index() < arm_count + sleeve_count
    and not yarn.has(spot)
    and not can_win(fits, yarn + [spot])
}

pub proof fn a_spare_spot_is_a_refuge(
  side: Side,
  sleeve_count: SleeveCount,
  fits: [Fit],
  yarn: [Spot],
) {
  require spare_count(side, sleeve_count, fits, yarn) > 0
  claim any spot: Spot {
    spot.side() == side and is_refuge(sleeve_count, fits, yarn, spot)
  }

  pairing.one_is_largest(free(fits, yarn))
  prove every pairs: List<Fit> {
    if is_largest(free(fits, yarn), pairs) {
      any spot: Spot {
        spot.side() == side and is_refuge(sleeve_count, fits, yarn, spot)
      }
    }
  } by {
    pairing.none_is_larger(free(fits, yarn), pairs)
    taken = yarn + ends_on(side, pairs)
    one_is_left(side, sleeve_count, taken)
    prove every spot: Spot {
      if spot.side() == side and not taken.has(spot) { not can_win(fits, yarn + [spot]) }
    } by {
      stepping_from_spare_loses(fits, yarn, spot, pairs)
    }
  }
}
