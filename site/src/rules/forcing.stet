// What it means to be able to force a win while there are alterations to spend. None of this runs.
// It's what foresight.stet is proved against.
import ./fits {
  Fit, Side, SleeveCount, Spot, altered, arm_count, half_are_arms, how_many, is_strand, may_step,
}
import ./game { Game, lies_in_play }
import ./pairing { is_largest, none_is_larger }
import ./strategy { can_win, free, is_refuge, pairs_left, room_left, spare_count }
import ./turns { Turn, fits_for, is_legal }

part proofs/forcing
part proofs/forcing_turns

// The mover has a step after which the other tailor can't force a win, or an alteration after which
// they themselves can. `own` and `other` say whether each of them still has an alteration.
pub spec fn can_force(
  sleeve_count: SleeveCount,
  fits: [Fit],
  yarn: [Spot],
  own: Bool,
  other: Bool,
) -> Bool {
  decreases room_left(yarn) + Int(own) + Int(other)

  prove every to: Spot {
    if not yarn.has(to) { room_left(yarn + [to]) < room_left(yarn) }
  } by {
    strategy.a_step_leaves_less_room(yarn, to)
  }

  by_stepping = any to: Spot {
    may_step(fits, yarn, to) and not can_force(sleeve_count, fits, yarn + [to], other, own)
  }

  by_altering = own and any fit: Fit {
    lies_in_play(sleeve_count, yarn, fit)
      and can_force(sleeve_count, altered(fits, fit), yarn, false, other)
  }

  by_stepping or by_altering
}

// The tailor who can force a win, whatever the other does.
pub spec fn sure_winner(game: Game) -> Side {
  (mover, other) = (game.mover(), game.mover().other())
  mover_wins = can_force(
    game.sleeve_count,
    game.fits,
    game.yarn,
    game.has_alteration(mover),
    game.has_alteration(other),
  )
  if mover_wins { mover } else { other }
}

// Whether the mover can still force a win after this turn.
pub spec fn is_winning(game: Game, turn: Turn) -> Bool {
  own = game.has_alteration(game.mover()) and turn.alteration is none
  other = game.has_alteration(game.mover().other())
  is_legal(game, turn)
    and not can_force(game.sleeve_count, fits_for(game, turn), game.yarn + [turn.to], other, own)
}

// The tailor who would win if no more fits were altered.
pub spec fn plain_winner(game: Game) -> Side {
  if can_win(game.fits, game.yarn) { game.mover() } else { game.mover().other() }
}

// How many of the unvisited arms a largest pairing leaves out.
pub spec fn spare_arms(game: Game) -> Int {
  spare_count(:arms, game.sleeve_count, game.fits, game.yarn)
}
