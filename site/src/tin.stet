// The button tin, which keeps the player's buttons and latest choices between visits.
import json { Json }
import storage
import ./rivals { Rival }
import ./rules/patterns { Pattern }

pub data Matchup { pattern: Pattern, rival: Rival }
Matchup is Json

data Tin {
  // There's a button for each matchup that has been won without help.
  buttons: List<Matchup> = [],
  latest: Matchup = Matchup { pattern: :first_fitting, rival: :crab },
}

Tin is Json

live saved = storage.slot("tin", Tin {}, shows_notice: false)

pub live has_failed = @saved.has_failed
pub live buttons = @saved.value.buttons
pub live latest = @saved.value.latest

pub fn remember(matchup: Matchup) { @saved.change(it => it.latest = matchup) }

pub fn add_button(won: Matchup) {
  @saved.change(it => if not it.buttons.has(won) { it.buttons.push(won) })
}
