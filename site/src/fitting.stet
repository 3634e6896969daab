// The match that's being played.
import ./rules/fits { Spot }
import ./rules/game { Game }
import ./rules/patterns { Pattern }
import ./words

pub var game = Game(Pattern.first_fitting.cardigan())

// Why the last choice was refused, until something else happens.
pub var refusal: Text? = none

pub live winner = @game.winner()

pub fn choose(spot: Spot) {
  @refusal = if @game.step(spot) { none } else { words.why_not_step(@game, spot) }
}
