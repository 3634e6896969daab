// Sepia's promise, stated for a whole match as the page plays it.
part of rivals

// Plays Sepia, from a position that she can win, against anything that a player might try. Each
// round has a seed in case it's her move, and an attempt in case it isn't. Returns false if she
// loses.
pub fn sepia_never_loses(take game: Game, her_side: Side, rounds: [(Int, Move)]) -> Bool {
  proved require sure_winner(game) == her_side
  claim result

  for (seed, attempt) in rounds {
    invariant sure_winner(game) == her_side

    if game.mover() == her_side {
      game = Rival.cuttlefish.move(game, seed) else return false
      continue
    }

    spec before = game
    is_allowed = match attempt {
      :step(to) => game.step(to)
      :alter(fit) => game.alter(fit)
    }

    proof if is_allowed { forcing.no_move_takes_a_sure_win_away(before, game) }
  }

  game.winner() != her_side.other()
}
