// A match from its start, and the record of it from which it can be brought back.
import json { Json }
import ./rivals { Rival }
import ./rules/game { Cardigan, Game }
import ./rules/moves { Move }
import ./rules/patterns { Pattern, from_rag_bag }

pub const seed_count = 1_000_000_000

pub type Seed = Int where 0 <= it < seed_count

// A cardigan from the rag bag is known by its seed and not its fits, so that no record can hold one
// that would take foresight too long.
pub type Origin = pattern(Pattern) | rag_bag(Seed)

pub table Origin.cardigan(self) -> Cardigan {
  :pattern(pattern) => pattern.cardigan()
  :rag_bag(seed)    => from_rag_bag(seed)
}

// All that's kept of a match. Help is a hint, or going back.
pub data Record { origin: Origin, rival: Rival, moves: List<Move>, has_had_help: Bool }
pub Record is Json

// `history` has the position before each move.
pub type Match {
  pub readonly record: Record,
  pub readonly history: List<Game>,
  pub readonly game: Game,
}
  claim is_played_out(@record, @history + [@game])

// The positions begin with the record's cardigan, and each of its moves leads legally to the next.
spec fn is_played_out(record: Record, positions: [Game]) -> Bool {
  positions.size == record.moves.size + 1
    and positions[0] == Game(record.origin.cardigan())
    and every at, move in record.moves { move.made_in(positions[at]) == positions[at + 1] }
}

pub fn Match.new(origin: Origin, rival: Rival) -> Match {
  claim result.record == Record { origin, rival, moves: [], has_had_help: false }

  record = Record { origin, rival, moves: [], has_had_help: false }
  Match { record, history: [], game: Game(origin.cardigan()) }
}

pub fn Match.advance(edit self, take next: Game) {
  proved require next.follows(@game)
  claim @game == next and @history == old @history + [old @game]
  claim @record == Record { ..old @record, moves: @record.moves }

  @record.moves.push(Move.between(@game, next))
  @history.push(replace(edit @game, next))
}

pub fn Match.note_help(edit self) {
  claim @record == Record { ..old @record, has_had_help: true }

  @record.has_had_help = true
}

// Plays on from one of the positions in `history`, which counts as help.
pub fn Match.go_back_to(edit self, index: Int) {
  require 0 <= index < @history.size
  claim @record == Record { ..old @record, moves: (old @record).moves[..index], has_had_help: true }

  @game = @history[index]
  @history.truncate(index)
  @record.moves.truncate(index)
  @record.has_had_help = true
}

// Plays a record's moves again. Returns none if the rules refuse one.
pub fn Match.replay(record: Record) -> Match? {
  claim if result is some(found) { found.record == record }
  claim every played: Match {
    if played.record == record { result == played }
  }

  var history = List<Game>(), game = Game(record.origin.cardigan())
  for at, move in record.moves {
    invariant every played: Match {
      if played.record == record {
        history == played.history[..at] and game == (played.history + [played.game])[at]
      }
    }

    next = try move.made_in(game)
    history.push(replace(edit game, next))
  }

  Match { record, history, game }
}

// Any match is just as it was, once its record has been saved, read and played again.
pub proof fn a_match_comes_back(played: Match) {
  claim json.try_decode<Record>(json.encode(played.record)) == played.record
  claim if Match.replay(played.record) returns found { found == played }
}
