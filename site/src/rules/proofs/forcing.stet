// Why each of foresight's shortcuts is right.
part of forcing

spec fn mover(yarn: [Spot]) -> Side {
  if yarn.size % 2 == 0 { :arms } else { :sleeves }
}

// A step uses up one of its own side's spare spots if it wins, and otherwise frees one of the other
// side's.
proof fn effect_of_a_step(sleeve_count: SleeveCount, fits: [Fit], yarn: [Spot], to: Spot) {
  require is_strand(yarn) and may_step(fits, yarn, to)
  claim is_strand(yarn + [to])
  claim every side: Side {
    spare_count(side, sleeve_count, fits, yarn + [to])
      == spare_count(side, sleeve_count, fits, yarn)
        - Int(side == mover(yarn))
        + Int(can_win(fits, yarn + [to]))
  }

  strategy.cost_of_a_step(fits, yarn, to)
}

// A tailor who would win on these fits does win, unless the other has an alteration.
proof fn only_an_alteration_upsets(
  sleeve_count: SleeveCount,
  fits: [Fit],
  yarn: [Spot],
  own: Bool,
  other: Bool,
) {
  claim if can_win(fits, yarn) and not other { can_force(sleeve_count, fits, yarn, own, other) }
  claim if not can_win(fits, yarn) and not own {
    not can_force(sleeve_count, fits, yarn, own, other)
  }

  decreases room_left(yarn)

  prove every to: Spot {
    if may_step(fits, yarn, to) and not (if can_win(fits, yarn + [to]) { own } else { other }) {
      can_force(sleeve_count, fits, yarn + [to], other, own) == can_win(fits, yarn + [to])
    }
  } by {
    strategy.a_step_leaves_less_room(yarn, to)
    only_an_alteration_upsets(sleeve_count, fits, yarn + [to], other, own)
  }
}

// A mover who has the last alteration wins by going to a spare spot, and sews a fit to it if need
// be.
proof fn the_last_alteration_reaches_a_refuge(
  sleeve_count: SleeveCount,
  fits: [Fit],
  yarn: [Spot],
  refuge: Spot,
) {
  require is_strand(yarn)
    and refuge.side() == mover(yarn)
    and is_refuge(sleeve_count, fits, yarn, refuge)
  require if yarn.last() is some(:sleeve(sleeve)) { sleeve < sleeve_count }
  claim can_force(sleeve_count, fits, yarn, true, false)

  if may_step(fits, yarn, refuge) {
    only_an_alteration_upsets(sleeve_count, fits, yarn, true, false)
  } else if yarn.last() is some(end) and Fit.between(end, refuge) is some(fit) {
    sewn = altered(fits, fit)
    strategy.gain_of_an_alteration(fits, yarn, fit)
    strategy.gain_of_an_alteration(fits, yarn + [refuge], fit)
    strategy.cost_of_a_step(fits, yarn, refuge)
    strategy.cost_of_a_step(sewn, yarn, refuge)

    // The new fit is at the yarn's end, so it changes no pairing, and the refuge is still one.
    prove can_win(sewn, yarn)
    only_an_alteration_upsets(sleeve_count, sewn, yarn, false, false)
  }
}

// What every Game satisfies, and the lemmas below rely on.
spec fn is_position(sleeve_count: SleeveCount, fits: [Fit], yarn: [Spot]) -> Bool {
  is_strand(yarn)
    and (every fit in fits { fit.sleeve < sleeve_count })
    and not (yarn.last() is some(:sleeve(sleeve)) and sleeve >= sleeve_count)
}

// Whether this side, which still has its alteration, can force a win.
spec fn wins(
  side: Side,
  sleeve_count: SleeveCount,
  fits: [Fit],
  yarn: [Spot],
  rival_can_alter: Bool,
) -> Bool {
  if side == mover(yarn) {
    can_force(sleeve_count, fits, yarn, true, rival_can_alter)
  } else {
    not can_force(sleeve_count, fits, yarn, rival_can_alter, true)
  }
}

// Whoever is to move, the last alteration wins if its side has a spare spot.
proof fn the_last_alteration_wins(
  side: Side,
  sleeve_count: SleeveCount,
  fits: [Fit],
  yarn: [Spot],
) {
  require is_position(sleeve_count, fits, yarn) and spare_count(side, sleeve_count, fits, yarn) > 0
  claim wins(side, sleeve_count, fits, yarn, false)
  decreases Int(side != mover(yarn))

  if side == mover(yarn) {
    strategy.a_spare_spot_is_a_refuge(side, sleeve_count, fits, yarn)
    prove every spot: Spot {
      if spot.side() == side and is_refuge(sleeve_count, fits, yarn, spot) {
        can_force(sleeve_count, fits, yarn, true, false)
      }
    } by {
      the_last_alteration_reaches_a_refuge(sleeve_count, fits, yarn, spot)
    }
  } else {
    prove every to: Spot {
      if may_step(fits, yarn, to) { can_force(sleeve_count, fits, yarn + [to], true, false) }
    } by {
      the_last_alteration_wins(side, sleeve_count, fits, yarn + [to])
    }
  }
}

// There are more sleeves than arms, so one is always spare.
proof fn the_sleeves_win_by_altering_last(sleeve_count: SleeveCount, fits: [Fit], yarn: [Spot]) {
  require is_position(sleeve_count, fits, yarn)
  claim wins(:sleeves, sleeve_count, fits, yarn, false)

  half_are_arms(yarn)
  strategy.each_pair_takes_an_arm(fits, yarn)
  the_last_alteration_wins(:sleeves, sleeve_count, fits, yarn)
}

// So if they're ahead, they only have to keep stepping until the arms alter.
proof fn the_sleeves_win_from_ahead(sleeve_count: SleeveCount, fits: [Fit], yarn: [Spot]) {
  require is_position(sleeve_count, fits, yarn) and can_win(fits, yarn) == (mover(yarn) == :sleeves)
  claim wins(:sleeves, sleeve_count, fits, yarn, true)
  decreases room_left(yarn)

  prove every to: Spot {
    if may_step(fits, yarn, to) and can_win(fits, yarn + [to]) != can_win(fits, yarn) {
      can_force(sleeve_count, fits, yarn + [to], true, true) == can_win(fits, yarn + [to])
    }
  } by {
    strategy.a_step_leaves_less_room(yarn, to)
    the_sleeves_win_from_ahead(sleeve_count, fits, yarn + [to])
  }

  if mover(yarn) == :sleeves { return }
  prove every fit: Fit {
    if lies_in_play(sleeve_count, yarn, fit) {
      not can_force(sleeve_count, altered(fits, fit), yarn, false, true)
    }
  } by {
    the_sleeves_win_by_altering_last(sleeve_count, altered(fits, fit), yarn)
  }
}

// A sleeve tailor who's behind can't both escape and use up the last spare arm with one alteration.
proof fn a_spare_arm_outlasts_an_alteration(
  sleeve_count: SleeveCount,
  fits: [Fit],
  yarn: [Spot],
  fit: Fit,
) {
  require is_position(sleeve_count, fits, yarn) and lies_in_play(sleeve_count, yarn, fit)
  require mover(yarn) == :sleeves
    and not can_win(fits, yarn)
    and spare_count(:arms, sleeve_count, fits, yarn) > 0
  claim not can_force(sleeve_count, altered(fits, fit), yarn, false, true)

  changed = altered(fits, fit)
  prove every to: Spot {
    if may_step(changed, yarn, to) { can_force(sleeve_count, changed, yarn + [to], true, false) }
  } by {
    // An old fit frees a second spare arm, and a new one at the yarn's end uses up none.
    if may_step(fits, yarn, to) {
      effect_of_a_step(sleeve_count, fits, yarn, to)
      strategy.gain_of_an_alteration(fits, yarn + [to], fit)
    } else {
      prove yarn.has(:arm(fit.arm))
      strategy.gain_of_an_alteration(fits, yarn, fit)
    }

    the_last_alteration_wins(:arms, sleeve_count, changed, yarn + [to])
  }
}

// The arms win from ahead if they'll still have a spare arm after their step.
proof fn the_arms_win_from_well_ahead(sleeve_count: SleeveCount, fits: [Fit], yarn: [Spot]) {
  require is_position(sleeve_count, fits, yarn) and can_win(fits, yarn) == (mover(yarn) == :arms)
  require spare_count(:arms, sleeve_count, fits, yarn) > Int(mover(yarn) == :arms)
  claim wins(:arms, sleeve_count, fits, yarn, true)
  decreases room_left(yarn)

  prove every to: Spot {
    if may_step(fits, yarn, to) and can_win(fits, yarn + [to]) != can_win(fits, yarn) {
      can_force(sleeve_count, fits, yarn + [to], true, true) == can_win(fits, yarn + [to])
    }
  } by {
    strategy.a_step_leaves_less_room(yarn, to)
    the_arms_win_from_well_ahead(sleeve_count, fits, yarn + [to])
  }

  if mover(yarn) == :arms { return }
  prove every fit: Fit {
    if lies_in_play(sleeve_count, yarn, fit) {
      not can_force(sleeve_count, altered(fits, fit), yarn, false, true)
    }
  } by {
    a_spare_arm_outlasts_an_alteration(sleeve_count, fits, yarn, fit)
  }
}

// The lemmas above, put together for a Game.
pub proof fn pairings_settle(game: Game) {
  spec (arms, sleeves) = (game.has_alteration(:arms), game.has_alteration(:sleeves))
  claim sure_winner(game) == plain_winner(game) or game.has_alteration(sure_winner(game))
  claim if sleeves and (not arms or plain_winner(game) == :sleeves) {
    sure_winner(game) == :sleeves
  }

  claim if arms and not sleeves and spare_arms(game) > 0 { sure_winner(game) == :arms }
  claim if arms and plain_winner(game) == :arms and spare_arms(game) > 1 {
    sure_winner(game) == :arms
  }

  (count, fits, yarn) = (game.sleeve_count, game.fits, game.yarn)
  (own, other) = (game.has_alteration(game.mover()), game.has_alteration(game.mover().other()))
  only_an_alteration_upsets(count, fits, yarn, own, other)
  the_sleeves_win_by_altering_last(count, fits, yarn)
  if spare_arms(game) > 0 { the_last_alteration_wins(:arms, count, fits, yarn) }
  if plain_winner(game) == :sleeves {
    the_sleeves_win_from_ahead(count, fits, yarn)
  } else if spare_arms(game) > 1 {
    the_arms_win_from_well_ahead(count, fits, yarn)
  }
}

pub proof fn the_opening_is_won_by_a_spare_arm(game: Game, pairs: [Fit]) {
  require game.yarn.is_empty() and is_largest(free(game.fits, game.yarn), pairs)
  claim can_win(game.fits, game.yarn) == (pairs.size < arm_count)

  none_is_larger(free(game.fits, game.yarn), pairs)
  if pairs.size < arm_count {
    strategy.a_spare_spot_is_a_refuge(:arms, game.sleeve_count, game.fits, game.yarn)
    return
  }

  prove every to: Spot {
    if to is :arm(_) { can_win(game.fits, game.yarn + [to]) }
  } by {
    strategy.cost_of_a_step(game.fits, game.yarn, to)
    strategy.each_pair_takes_an_arm(game.fits, game.yarn + [to])
  }
}
