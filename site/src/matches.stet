// A match from its start, and the record of it from which it can be brought back.
import json { Json }
import ./rivals { Rival }
import ./rules/chains { swapped }
import ./rules/checking { Verdict, check }
import ./rules/fits { Fit }
import ./rules/game { Cardigan, Game, in_play }
import ./rules/moves { Move }
import ./rules/patterns { Pattern, from_rag_bag }
import ./rules/pins { after_choosing, can_pin, may_pin, staying_in }

pub const seed_count = 1_000_000_000

pub type Seed = Int where 0 <= it < seed_count

// A cardigan from the rag bag is known by its seed and not its fits, so that no record can hold one
// that would take foresight too long.
pub type Origin = pattern(Pattern) | rag_bag(Seed)

pub table Origin.cardigan(self) -> Cardigan {
  :pattern(pattern) => pattern.cardigan()
  :rag_bag(seed)    => from_rag_bag(seed)
}

// All that's kept of a match. Help is a hint, a Check, or going back.
pub data Record {
  origin: Origin,
  rival: Rival,
  moves: List<Move>,
  has_had_help: Bool,
  // The pinned ribbons as they last stood in each position, under the name that browsers have
  // stored. An older version of the page kept none.
  ribbons: List<List<Fit>> = [],
}

pub Record is Json

// `history` has the position before each move.
pub type Match {
  pub readonly record: Record,
  pub readonly history: List<Game>,
  pub readonly game: Game,
}
  claim is_played_out(@record, @history + [@game])
  claim is_pinned_out(@record.ribbons, @history + [@game])

// The positions begin with the record's cardigan, and each of its moves leads legally to the next.
spec fn is_played_out(record: Record, positions: [Game]) -> Bool {
  positions.size == record.moves.size + 1
    and positions[0] == Game(record.origin.cardigan())
    and every at, move in record.moves { move.made_in(positions[at]) == positions[at + 1] }
}

// Each position has a set of ribbons, which the rules allow there.
spec fn is_pinned_out(ribbons: [List<Fit>], positions: [Game]) -> Bool {
  ribbons.size == positions.size and every at, game in positions { may_pin(game, ribbons[at]) }
}

pub fn Match.new(origin: Origin, rival: Rival) -> Match {
  claim result.record == Record { origin, rival, moves: [], has_had_help: false, ribbons: [[]] }

  record = Record { origin, rival, moves: [], has_had_help: false, ribbons: [[]] }
  Match { record, history: [], game: Game(origin.cardigan()) }
}

// The ribbons that are pinned now.
pub fn Match.pinned(self) -> [Fit] {
  claim may_pin(@game, result)

  // They lie on current fits that are in play, and no two share an end.
  claim every ribbon in result { @game.fits.has(ribbon) and @game.is_in_play(ribbon) }
  claim result.all_distinct(ribbon => ribbon.arm) and result.all_distinct(ribbon => ribbon.sleeve)

  @record.ribbons[@history.size]
}

pub fn Match.advance(edit self, take next: Game) {
  proved require next.follows(@game)
  claim @game == next and @history == old @history + [old @game]
  claim @record == Record { ..old @record, moves: @record.moves, ribbons: @record.ribbons }

  // A ribbon comes off just when the yarn leaves an end of it behind, or its fit is snipped.
  claim every fit: Fit {
    @pinned().has(fit)
      == ((old self).pinned().has(fit) and @game.fits.has(fit) and @game.is_in_play(fit))
  }

  claim @record.ribbons[..@history.size] == (old @record).ribbons

  staying = staying_in(next, @pinned())
  @record.ribbons.push(staying)
  @record.moves.push(Move.between(@game, next))
  @history.push(replace(edit @game, next))
}

// Nothing differs but the ribbons of the present position.
spec fn Match.is_repinned(self, before: Match) -> Bool {
  @game == before.game
    and @history == before.history
    and @record == Record { ..before.record, ribbons: @record.ribbons }
    and @record.ribbons[..@history.size] == before.record.ribbons[..@history.size]
}

fn Match.repin(edit self, take pinned: List<Fit>) {
  proved require may_pin(@game, pinned)
  claim @is_repinned(old self) and @pinned() == pinned

  @record.ribbons[@history.size] = pinned
}

// Pins a pair, or unpins it. Returns false if it isn't a fit that's in play.
pub fn Match.choose_pair(edit self, pair: Fit) -> Bool {
  spec before = (old self).pinned()
  claim @is_repinned(old self)
  claim result == (@game.fits.has(pair) and @game.is_in_play(pair))
  claim if result { @pinned().has(pair) != before.has(pair) } else { identical(self, old self) }
  claim every other: Fit {
    if result and other != pair {
      @pinned().has(other)
        == (before.has(other) and other.arm != pair.arm and other.sleeve != pair.sleeve)
    }
  }

  if not can_pin(@game, [pair]) { return false }
  @repin(after_choosing(@pinned(), pair))
  true
}

pub fn Match.unpin_all(edit self) {
  claim @is_repinned(old self) and @pinned().is_empty()

  @repin([])
}

pub fn Match.verdict(self) -> Verdict { check(@game, @pinned()) }

// Swaps along the chain that Check finds, if it finds one.
pub fn Match.swap(edit self) {
  spec before = (old self).pinned()
  claim @is_repinned(old self)
  claim match (old self).verdict() {
    :chain(links) => @pinned().size == before.size + 1 and every fit: Fit {
      @pinned().has(fit)
        == (links.has(fit) or (before.has(fit) and links.all(link => link.sleeve != fit.sleeve)))
    }
    :largest(_) => identical(self, old self)
  }

  :chain(links) = @verdict() else return
  proof chains.a_chain_gains_one(in_play(@game), @pinned(), links)
  @repin(swapped(@pinned(), links))
}

pub fn Match.note_help(edit self) {
  claim @record == Record { ..old @record, has_had_help: true }
  claim @game == old @game and @history == old @history

  @record.has_had_help = true
}

// Plays on from one of the positions in `history`, which counts as help.
pub fn Match.go_back_to(edit self, index: Int) {
  require 0 <= index < @history.size
  claim @record == Record {
    ..old @record,
    moves: (old @record).moves[..index],
    has_had_help: true,
    ribbons: (old @record).ribbons[..index + 1],
  }

  @game = @history[index]
  @history.truncate(index)
  @record.moves.truncate(index)
  @record.ribbons.truncate(index + 1)
  @record.has_had_help = true
}

// Plays a record's moves again. Returns none if the rules refuse one. If they refuse any of its
// ribbons, the match has none.
pub fn Match.replay(record: Record) -> Match? {
  claim if result is some(found) {
    if is_pinned_out(record.ribbons, found.history + [found.game]) {
      found.record == record
    } else {
      found.record == Record { ..record, ribbons: found.record.ribbons }
        and every ribbons in found.record.ribbons { ribbons.is_empty() }
    }
  }

  claim every played: Match {
    if played.record == record { result == played }
  }

  // No damage to the ribbons costs the match.
  claim every played: Match {
    if played.record.origin == record.origin and played.record.moves == record.moves {
      result is some(found) and found.game == played.game
    }
  }

  var history = List<Game>(), game = Game(record.origin.cardigan())
  for at, move in record.moves {
    invariant every played: Match {
      if played.record.origin == record.origin and played.record.moves == record.moves {
        history == played.history[..at] and game == (played.history + [played.game])[at]
      }
    }

    next = try move.made_in(game)
    history.push(replace(edit game, next))
  }

  ribbons = allowed_or_none(record.ribbons, history + [game])
  Match { record: Record { ..record, ribbons }, history, game }
}

fn allowed_or_none(ribbons: [List<Fit>], positions: [Game]) -> List<List<Fit>> {
  claim is_pinned_out(result, positions)
  claim if is_pinned_out(ribbons, positions) {
    result == ribbons
  } else {
    every pinned in result { pinned.is_empty() }
  }

  is_allowed = ribbons.size == positions.size
    and every at, game in positions { can_pin(game, ribbons[at]) }
  if is_allowed { ribbons } else { List.filled(positions.size, List<Fit>()) }
}

// Any match is just as it was, once its record has been saved, read and played again.
pub proof fn a_match_comes_back(played: Match) {
  claim json.try_decode<Record>(json.encode(played.record)) == played.record
  claim if Match.replay(played.record) returns found { found == played }
}
