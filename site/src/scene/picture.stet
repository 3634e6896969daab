// All that the board has to show.
import ../draft { Draft }
import ../rules/fits { Fit, Spot }
import ../rules/game { Game }

pub data Picture {
  game: Game,
  remark: Text,
  // The sleeves that the octopus has on.
  worn: List<Fit>,
  // The spots that it would make sense to choose now.
  offered: List<Spot> = [],
  altering: Draft? = none,
  takes_choices: Bool = false,
}
