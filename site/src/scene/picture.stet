// All that the board has to show.
import ../draft { Draft }
import ../rules/fits { Fit, Spot }
import ../rules/game { Game }
import ../rules/revealing { Revealed }

pub data Picture {
  game: Game,
  remark: Text,
  // The sleeves that the octopus has on.
  worn: List<Fit>,
  // The spots that it would make sense to choose now.
  offered: List<Spot> = [],
  altering: Draft? = none,
  takes_choices: Bool = false,
  is_celebrating: Bool = false,
  revealed: Revealed? = none,
}

// In the lesson, the octopus tries on the whole pairing.
pub fn Picture.of_lesson(revealed: Revealed) -> Picture {
  game = revealed.game
  remark = if game.yarn.is_empty() {
    "So that's how it goes on!"
  } else {
    "Follow the gold, I suppose."
  }

  Picture { game, remark, worn: revealed.pairs, revealed }
}
