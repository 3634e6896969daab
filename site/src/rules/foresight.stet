// Who can force a win while there are still alterations to spend.
//
// A plain search would be far too slow, since there are about a hundred alterations to try on
// every turn. But pairings settle most positions at once, so only the rest are searched.
import ./fits { Side, Spot, arm_count, steps }
import ./forcing { is_winning, plain_winner, spare_arms, sure_winner }
import ./game { Game }
import ./pairing { largest_pairing }
import ./strategy { free, free_fits, is_spare }
import ./turns { Turn, after, altering_turns, is_legal, plain_turns, turns_altering }

// The tailor who wins if both play perfectly from here.
pub fn favorite(game: Game) -> Side {
  claim result == sure_winner(game)
  decreases (2 * arm_count - game.yarn.size, 1)

  proof forcing.a_win_takes_a_winning_turn(game)
  if settled_by_pairing(game) is some(side) { return side }
  can_win = first_winning(game, promising_turns(game)) is not none
  if can_win { game.mover() } else { game.mover().other() }
}

fn first_winning(game: Game, turns: [Turn]) -> Turn? {
  proved require every turn in turns { is_legal(game, turn) }
  claim if result is some(turn) { turns.has(turn) and is_winning(game, turn) }
  claim if result is none {
    every turn in turns { not is_winning(game, turn) }
  }

  decreases (2 * arm_count - game.yarn.size, 0)

  for turn in turns {
    if favorite(after(game, turn)) == game.mover() { return turn }
  }

  none
}

// A turn that keeps the win, if there's one to keep. It only alters a fit if it has to. It prefers
// one of the `favored` steps, then a spare spot, and then one that leaves few replies, so as not to
// toy with a beaten player.
pub fn winning_turn(game: Game, favored: [Spot] = []) -> Turn? {
  claim (result is none) == (sure_winner(game) != game.mover())
  claim if result is some(turn) { is_winning(game, turn) }
  claim if result?.alteration is not none {
    every to: Spot { not is_winning(game, Turn { to }) }
  }

  claim if any to in favored { is_winning(game, Turn { to }) } {
    result is some(turn) and turn.alteration is none and favored.has(turn.to)
  }

  claim terminates
  claim never panics except ["deep recursion"]

  proof forcing.a_win_takes_a_winning_turn(game)
  if favorite(game) != game.mover() { return none }
  plain = plain_turns(game).sorted_by(turn => {
    replies = steps(game.fits, copy game.yarn + [turn.to])
    (not is_spare(game.fits, game.yarn, turn.to), replies.size)
  })

  to_try_first = plain.filter(turn => favored.has(turn.to))
  prove every to: Spot {
    if is_winning(game, Turn { to }) { plain.has(Turn { to }) }
  }

  prove every to in favored {
    if is_winning(game, Turn { to }) { to_try_first.has(Turn { to }) }
  }

  first_winning(game, to_try_first)
    else first_winning(game, plain)
    else first_winning(game, altering_turns(game))
}

// A spare spot is a refuge for a tailor who has an alteration, since they can sew a fit to it.
// There's always a spare sleeve, but spare arms are scarce.
fn settled_by_pairing(game: Game) -> Side? {
  claim if result is some(side) { side == sure_winner(game) } else { game.has_alteration(:arms) }
  claim if result is none and not game.has_alteration(:sleeves) { spare_arms(game) <= 0 }

  proof forcing.pairings_settle(game)
  match (game.has_alteration(:arms), game.has_alteration(:sleeves)) {
    (false, false) => leader(game)
    (false, true) => :sleeves
    (true, false) if spare_arm_count(game) > 0 => :arms
    (true, true) if leader(game) == :sleeves => :sleeves
    (true, true) if spare_arm_count(game) > 1 => :arms
    else => none
  }
}

// The tailor who would win if no more fits were altered.
fn leader(game: Game) -> Side {
  claim result == plain_winner(game)

  is_ahead = game.steps().any(to => is_spare(game.fits, game.yarn, to))
  if is_ahead { game.mover() } else { game.mover().other() }
}

// How many of the unvisited arms a largest pairing leaves out.
fn spare_arm_count(game: Game) -> Int {
  claim result == spare_arms(game)

  unvisited = arm_count - game.yarn.count(spot => spot.side() == :arms)
  pairs = largest_pairing(free_fits(game.fits, game.yarn))
  proof pairing.none_is_larger(free(game.fits, game.yarn), pairs)
  unvisited - pairs.size
}

// The turns that are worth trying in a position that no pairing settles.
fn promising_turns(game: Game) -> List<Turn> {
  proved require game.has_alteration(:sleeves) or spare_arms(game) <= 0
  claim every turn in result { is_legal(game, turn) }
  claim every turn: Turn {
    if is_winning(game, turn) { result.has(turn) }
  }

  if game.mover() == :sleeves { return plain_turns(game) + altering_turns(game) }

  // The arms would lose by altering first.
  if game.has_alteration(:sleeves) {
    proof forcing.the_arms_lose_by_altering_first(game)
    return plain_turns(game)
  }

  // No arm is spare, and the only way to make one is to snip a pair.
  pairs = largest_pairing(free_fits(game.fits, game.yarn))
  proof forcing.with_no_spare_arm_only_a_snipped_pair_wins(game, pairs)
  plain_turns(game) + turns_altering(game, pairs)
}
