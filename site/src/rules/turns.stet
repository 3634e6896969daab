// A whole turn, for the code that thinks ahead.
import ./fits { Fit, Spot, arm_count, most_sleeves, steps, toggled }
import ./game { Game }

pub data Turn { alteration: Fit? = none, to: Spot }

// The position after a turn, which has to be a legal one.
pub fn after(game: Game, turn: Turn) -> Game {
  claim result.yarn == game.yarn + [turn.to]
  claim if turn.alteration is none {
    result.fits == game.fits and result.alterations == game.alterations
  }

  var next = copy game
  if turn.alteration is some(fit) and not next.alter(fit) { panic("that can't be altered") }
  if not next.step(turn.to) { panic("the yarn can't go there") }
  next
}

pub fn plain_turns(game: Game) -> List<Turn> { game.steps().map(to => Turn { to }) }

// The legal turns that begin by altering one of these fits.
pub fn turns_altering(game: Game, fits: [Fit]) -> List<Turn> {
  fits
    .filter(fit => game.can_alter(fit))
    .flat_map(fit => steps(toggled(game.fits, fit), game.yarn)
      .map(to => Turn { alteration: fit, to }))
}

const every_fit: List<Fit> =
  List.filled_by(arm_count * most_sleeves, n => Fit { arm: n % arm_count, sleeve: n / arm_count })

pub fn altering_turns(game: Game) -> List<Turn> { turns_altering(game, every_fit) }
