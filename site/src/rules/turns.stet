// A whole turn, for the code that thinks ahead.
import ./fits { Fit, Side, Spot, altered, arm_count, may_step, most_fits, steps, toggled }
import ./game { Game }

part proofs/turns

pub data Turn { alteration: Fit? = none, to: Spot }

// The fits that a turn's step has to follow.
pub spec fn fits_for(game: Game, turn: Turn) -> [Fit] {
  if turn.alteration is some(fit) { altered(game.fits, fit) } else { game.fits }
}

pub spec fn is_legal(game: Game, turn: Turn) -> Bool {
  if turn.alteration is some(fit) and not game.may_alter(fit) { return false }
  may_step(fits_for(game, turn), game.yarn, turn.to)
}

// The position after a turn.
pub fn after(game: Game, turn: Turn) -> Game {
  proved require is_legal(game, turn)
  claim never panics
  claim result.yarn == game.yarn + [turn.to] and result.fits == fits_for(game, turn)
  claim result.sleeve_count == game.sleeve_count
  claim every side: Side {
    result.has_alteration(side)
      == (game.has_alteration(side) and (side != game.mover() or turn.alteration is none))
  }

  claim if turn.alteration is none {
    result.fits == game.fits and result.alterations == game.alterations
  }

  var next = copy game
  if turn.alteration is some(fit) and not next.alter(fit) { panic("that can't be altered") }
  if not next.step(turn.to) { panic("the yarn can't go there") }
  next
}

pub fn plain_turns(game: Game) -> List<Turn> {
  claim every turn: Turn {
    result.has(turn) == (is_legal(game, turn) and turn.alteration is none)
  }

  game.steps().map(to => Turn { to })
}

// The legal turns that begin by altering one of these fits.
pub fn turns_altering(game: Game, fits: [Fit]) -> List<Turn> {
  claim every turn: Turn {
    result.has(turn) == (is_legal(game, turn) and turn.alteration is some(fit) and fits.has(fit))
  }

  fits.flat_map(fit => turns_beginning_with(game, fit))
}

fn turns_beginning_with(game: Game, fit: Fit) -> List<Turn> {
  claim every turn: Turn {
    result.has(turn) == (is_legal(game, turn) and turn.alteration == fit)
  }

  if not game.can_alter(fit) { return [] }
  steps(toggled(game.fits, fit), game.yarn).map(to => Turn { alteration: fit, to })
}

const every_fit: List<Fit> =
  List.filled_by(most_fits, n => Fit { arm: n % arm_count, sleeve: n / arm_count })

pub fn altering_turns(game: Game) -> List<Turn> {
  claim every turn: Turn {
    result.has(turn) == (is_legal(game, turn) and turn.alteration is not none)
  }

  prove every fit: Fit { every_fit.has(fit) } by {
    prove every_fit[fit.sleeve * arm_count + fit.arm] == fit
  }

  turns_altering(game, every_fit)
}
