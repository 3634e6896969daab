// Why the arms that trails reach are just those that some largest pairing leaves out.
part of crowds

// Swapping along the trail to an arm's sleeve leaves that arm bare, and loses no pair.
proof fn a_reached_arm_can_go_without(fits: [Fit], pairs: [Fit], trails: Trails, arm: Arm) {
  require is_largest(fits, pairs)
    and are_sound(fits, pairs, trails)
    and is_reached(pairs, trails, arm)
  claim can_go_without(fits, arm)

  pair = pairs.first_where(pair => pair.arm == arm) else return
  links = trails[pair.sleeve] else return
  chains.swapping_keeps_a_pairing(fits, pairs, links)
  chains.size_after_swapping(fits, pairs, links)
  prove not is_dressed(links, arm)
  prove not is_dressed(after_swapping(pairs, links), arm)
}

// Without such an arm there's still no chain, so the other pairs are as many as there can be.
proof fn any_other_arm_is_needed(fits: [Fit], pairs: [Fit], trails: Trails, arm: Arm) {
  require is_largest(fits, pairs) and are_complete(fits, pairs, trails)
  require every sleeve in 0..most_sleeves { trails[sleeve] is none or is_worn(pairs, sleeve) }
  require not is_reached(pairs, trails, arm)
  claim not can_go_without(fits, arm)

  at = pairs.find_where(pair => pair.arm == arm) else return
  fewer = fits.filter(fit => fit.arm != arm)
  chains.without_a_chain_it_is_largest(fewer, pairs.without(at), trails)
  prove every other: List<Fit> {
    if is_pairing(fits, other) and not is_dressed(other, arm) { other.size < pairs.size }
  }
}

proof fn the_rest_are_dressed(arms: [Arm], pairs: [Fit]) {
  require arms.all_distinct(arm => arm) and pairs.all_distinct(pair => pair.arm)
  require every pair in pairs { arms.has(pair.arm) }
  claim arms.filter(arm => not is_dressed(pairs, arm)).size == arms.size - pairs.size

  dressed = arms.filter(arm => is_dressed(pairs, arm))
  pigeonhole(dressed, arm => arm, pairs.map(pair => pair.arm))
  pigeonhole(pairs, pair => pair.arm, dressed)
}

// Each of the crowd's sleeves is worn by one of its arms, and its other arms are all the bare ones.
proof fn the_bare_arms_are_the_surplus(left: [Arm], pairs: [Fit], trails: Trails, crowd: Crowd) {
  require left.all_distinct(arm => arm) and every pair in pairs { left.has(pair.arm) }
  require pairs.all_distinct(pair => pair.arm) and pairs.all_distinct(pair => pair.sleeve)
  require crowd.arms.all_distinct(arm => arm) and crowd.sleeves.all_distinct(sleeve => sleeve)
  require every arm: Arm {
    crowd.arms.has(arm) == (left.has(arm) and is_reached(pairs, trails, arm))
  }

  require every sleeve: Sleeve { crowd.sleeves.has(sleeve) == (trails[sleeve] is not none) }
  require every sleeve in crowd.sleeves { is_worn(pairs, sleeve) }
  claim crowd.going_without() == left.size - pairs.size

  within = pairs.filter(pair => trails[pair.sleeve] is not none)
  pigeonhole(within, pair => pair.sleeve, crowd.sleeves)
  pigeonhole(crowd.sleeves, sleeve => sleeve, within.map(pair => pair.sleeve))

  bare = left.filter(arm => not is_dressed(pairs, arm))
  surplus = crowd.arms.filter(arm => not is_dressed(within, arm))
  the_rest_are_dressed(left, pairs)
  the_rest_are_dressed(crowd.arms, within)
  pigeonhole(bare, arm => arm, surplus)
  pigeonhole(surplus, arm => arm, bare)
}

proof fn a_reached_sleeve_fits_a_reached_arm(
  fits: [Fit],
  pairs: [Fit],
  trails: Trails,
  sleeve: Sleeve,
) {
  require is_pairing(fits, pairs)
    and are_sound(fits, pairs, trails)
    and are_complete(fits, pairs, trails)
  claim (trails[sleeve] is not none)
    == any fit in fits { fit.sleeve == sleeve and is_reached(pairs, trails, fit.arm) }
}

proof fn what_is_reached_is_the_crowd(game: Game, pairs: [Fit], trails: Trails, crowd: Crowd) {
  require is_largest(in_play(game), pairs)
  require are_sound(in_play(game), pairs, trails) and are_complete(in_play(game), pairs, trails)
  require crowd.arms.all_distinct(arm => arm) and crowd.sleeves.all_distinct(sleeve => sleeve)
  require every arm: Arm {
    crowd.arms.has(arm) == (not game.has_passed(:arm(arm)) and is_reached(pairs, trails, arm))
  }

  require every sleeve: Sleeve { crowd.sleeves.has(sleeve) == (trails[sleeve] is not none) }
  claim is_crowd_of(game, crowd)

  fits = in_play(game)
  chains.every_trail_ends_at_a_ribbon(fits, pairs, trails)
  the_bare_arms_are_the_surplus(arms_left(game), pairs, trails, crowd)
  prove every arm: Arm { can_go_without(fits, arm) == is_reached(pairs, trails, arm) } by {
    if is_reached(pairs, trails, arm) {
      a_reached_arm_can_go_without(fits, pairs, trails, arm)
    } else {
      any_other_arm_is_needed(fits, pairs, trails, arm)
    }
  }

  prove every sleeve: Sleeve {
    crowd.sleeves.has(sleeve)
      == any fit in fits { fit.sleeve == sleeve and crowd.arms.has(fit.arm) }
  } by {
    a_reached_sleeve_fits_a_reached_arm(fits, pairs, trails, sleeve)
  }
}
