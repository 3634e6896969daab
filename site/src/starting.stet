// The ways to start a new match. Each asks first if that would give one up.
import widgets/dialog
import ./fitting
import ./focus
import ./matches { Origin, seed_count }
import ./rivals { Rival }
import ./rules/patterns { Pattern }
import ./tin { Matchup }

pub fn challenge(rival: Rival) { ask_to_start(fitting.origin, rival) }
pub fn try_on(pattern: Pattern) { ask_to_start(:pattern(pattern), fitting.rival) }

pub fn rummage() {
  ask_to_start(:rag_bag(Random.below(seed_count)), fitting.rival)
}

pub fn rematch() { ask_to_start(fitting.origin, fitting.rival) }

action ask_to_start(origin: Origin, rival: Rival) {
  skip if running

  if not fitting.is_under_way() { return start(origin, rival) }
  is_sure = await dialog.confirm(
    "Give up this match?",
    detail: "A new one would take its place for good.",
    accept: "Start a new match",
    decline: "Keep playing",
    is_destructive: true,
  )
  if is_sure { start(origin, rival) }
  focus.hand_on()
}

fn start(origin: Origin, rival: Rival) {
  pattern = if origin is :pattern(chosen) { chosen } else { tin.latest.pattern }
  tin.remember(Matchup { pattern, rival })
  fitting.begin(origin, rival)
  Window.scroll("html", 0, 0)
}
