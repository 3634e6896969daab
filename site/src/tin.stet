// The button tin, which keeps the player's buttons and latest choices between visits.
import json { Json }
import storage
import ./matches { Match }
import ./rivals { Rival }
import ./rules/patterns { Pattern }

pub data Matchup { pattern: Pattern, rival: Rival }
Matchup is Json

data Tin {
  // There's a button for each matchup that has been won without help.
  buttons: List<Matchup> = [],
  latest: Matchup = Matchup { pattern: :first_fitting, rival: :crab },
}

Tin is Json

live saved = storage.slot("tin", Tin {}, shows_notice: false)

pub live has_failed = @saved.has_failed
pub live buttons = @saved.value.buttons
pub live latest = @saved.value.latest

pub fn remember(matchup: Matchup) { @saved.change(it => it.latest = matchup) }

// The button that a match has earned, which takes beating a rival on a pattern without help.
pub fn button_for(played: Match) -> Matchup? {
  :pattern(pattern) = played.record.origin else return none
  rival = played.record.rival
  if rival == :friend or played.record.has_had_help { return none }
  if played.game.winner() == pattern.side { Matchup { pattern, rival } } else { none }
}

pub fn award(played: Match) {
  won = button_for(played) else return
  @saved.change(it => if not it.buttons.has(won) { it.buttons.push(won) })
}
