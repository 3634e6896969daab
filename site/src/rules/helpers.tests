import ./fits { Arm, Fit, Sleeve, Spot }
import ./game { Cardigan, Game }

pub fn fit(arm: Arm, sleeve: Sleeve) -> Fit { Fit { arm, sleeve } }

// A match on a cardigan of twelve sleeves, after these steps.
pub fn game_after(fits: [Fit], yarn: [Spot]) -> Game {
  var game = Game(Cardigan { sleeve_count: 12, fits })
  for spot in yarn { expect game.step(spot) }
  game
}
