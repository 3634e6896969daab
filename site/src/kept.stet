// The match that the browser keeps, which is the one that changed last in any tab. It's apart from
// the tin, so that damage to one never costs the other.
import storage
import ./matches { Match, Record }
import ./tin

live saved = storage.slot("match", fresh().record)

fn fresh() -> Match { Match(:pattern(tin.latest.pattern), tin.latest.rival) }

// Returns none if what's kept can't be read, or isn't a match that the rules allow.
fn bring_back() -> Match? {
  if @saved.is_unreadable { none } else { Match.replay(@saved.value) }
}

pub fn opening_match() -> Match { bring_back() else fresh() }

pub fn save(changed: Match) { @saved.set(changed.record) }
