// The match that the browser keeps, which is the one that changed last in any tab. It's apart from
// the tin, so that damage to one never costs the other.
import json { Json }
import storage
import ./matches { Match, Origin, Record }
import ./rivals { Rival }
import ./rules/moves { Move }
import ./tin

const key = "match"

// A slot doesn't save its default over text that it can't read, so a fresh match can't be that.
live saved = storage.slot<Record?>(key, none, shows_notice: false)

pub live has_failed = @saved.has_failed

pub fn fresh() -> Match { Match(:pattern(tin.latest.pattern), tin.latest.rival) }

// Returns none if what's kept can't be read, or isn't a match that the rules allow. If nothing is
// kept, the match is a fresh one.
pub fn bring_back() -> Match? {
  if @saved.found is none and not @saved.is_unreadable { return fresh() }
  Match.replay(try (@saved.value else read_without_ribbons()))
}

data WithoutRibbons { origin: Origin, rival: Rival, moves: List<Move>, has_had_help: Bool }
WithoutRibbons is Json

// Ribbons that can't be read don't cost the match.
fn read_without_ribbons() -> Record? {
  text = try Storage.get(:local, key)
  WithoutRibbons { origin, rival, moves, has_had_help } = try json.try_decode<WithoutRibbons>(text)
  Record { origin, rival, moves, has_had_help }
}

pub fn save(changed: Match) { @saved.set(copy changed.record) }
