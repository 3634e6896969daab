// Which turns a search for a win has to try.
part of forcing

pub proof fn a_win_takes_a_winning_turn(game: Game) {
  claim (sure_winner(game) == game.mover()) == any turn: Turn { is_winning(game, turn) }

  (count, fits, yarn) = (game.sleeve_count, game.fits, game.yarn)
  (own, other) = (game.has_alteration(game.mover()), game.has_alteration(game.mover().other()))
  prove every to: Spot {
    if may_step(fits, yarn, to) and not can_force(count, fits, yarn + [to], other, own) {
      is_winning(game, Turn { to })
    }
  }

  prove every fit: Fit {
    if own
        and lies_in_play(count, yarn, fit)
        and can_force(count, altered(fits, fit), yarn, false, other) {
      any turn: Turn { is_winning(game, turn) }
    }
  } by {
    changed = altered(fits, fit)
    prove every to: Spot {
      if may_step(changed, yarn, to) and not can_force(count, changed, yarn + [to], other, false) {
        is_winning(game, Turn { alteration: fit, to })
      }
    }
  }
}

pub proof fn the_arms_lose_by_altering_first(game: Game) {
  require game.mover() == :arms and game.has_alteration(:sleeves)
  claim every turn: Turn {
    if is_winning(game, turn) { turn.alteration is none }
  }

  prove every turn: Turn {
    if is_winning(game, turn) { turn.alteration is none }
  } by {
    if turn.alteration is some(fit) {
      the_sleeves_win_by_altering_last(game.sleeve_count, altered(game.fits, fit), game.yarn)
    }
  }
}

// A pairing that dresses every unvisited arm gives the sleeves an answer to each, unless it's cut.
pub proof fn with_no_spare_arm_only_a_snipped_pair_wins(game: Game, pairs: [Fit]) {
  require game.mover() == :arms
    and spare_arms(game) <= 0
    and is_largest(free(game.fits, game.yarn), pairs)
  claim every turn: Turn {
    if is_winning(game, turn) and turn.alteration is some(fit) { pairs.has(fit) }
  }

  (count, yarn) = (game.sleeve_count, game.yarn)
  none_is_larger(free(game.fits, yarn), pairs)
  prove every turn: Turn {
    if is_legal(game, turn) and turn.alteration is some(fit) and not pairs.has(fit) {
      not is_winning(game, turn)
    }
  } by {
    changed = fits_for(game, turn)
    none_is_larger(free(changed, yarn), pairs)
    effect_of_a_step(count, changed, yarn, turn.to)
    strategy.each_pair_takes_an_arm(changed, yarn + [turn.to])

    // With one arm fewer there's one pair fewer, so the step loses.
    prove can_win(changed, yarn + [turn.to])
    only_an_alteration_upsets(
      count,
      changed,
      yarn + [turn.to],
      game.has_alteration(:sleeves),
      false,
    )
  }
}

// Once both alterations are spent, `can_force` and `can_win` mean the same.
pub proof fn the_endgame_is_the_plain_game(game: Game) {
  require not game.has_alteration(:arms) and not game.has_alteration(:sleeves)
  claim (sure_winner(game) == game.mover()) == can_win(game.fits, game.yarn)
  claim every to: Spot {
    is_winning(game, Turn { to })
      == (may_step(game.fits, game.yarn, to) and not can_win(game.fits, game.yarn + [to]))
  }

  (count, fits, yarn) = (game.sleeve_count, game.fits, game.yarn)
  prove every to: Spot {
    can_force(count, fits, yarn + [to], false, false) == can_win(fits, yarn + [to])
  } by {
    only_an_alteration_upsets(count, fits, yarn + [to], false, false)
  }
}

// These two say that `sure_winner` deserves its name.
pub proof fn no_move_takes_a_sure_win_away(game: Game, next: Game) {
  require next.follows(game) and sure_winner(game) != game.mover()
  claim sure_winner(next) == sure_winner(game)
}

pub proof fn a_sure_winner_never_loses(game: Game) {
  claim if game.winner() is some(side) { side == sure_winner(game) }
}
