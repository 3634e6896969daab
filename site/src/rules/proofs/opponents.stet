// The master's promise, stated for a whole match.
part of opponents

// Plays the master against any replies at all, from a won position with both alterations spent,
// and returns false if the master loses. An illegal reply ends the trial.
pub fn master_never_loses(take game: Game, replies: [(Int, Spot)]) -> Bool {
  proved require game.alterations.size == 2 and can_win(game.fits, game.yarn)
  claim result

  rival = game.mover().other()
  for (seed, reply) in replies {
    invariant game.alterations.size == 2 and can_win(game.fits, game.yarn)
    invariant game.mover() != rival

    game = after(game, choose_turn(:master, game, seed) else return false)
    if game.winner() == rival { return false }
    if not game.step(reply) { return true }
  }

  game.winner() != rival
}
