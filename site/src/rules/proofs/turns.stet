// A match is over just when there's no legal turn.
part of turns

pub proof fn turns_run_out_at_the_end(game: Game) {
  claim (game.winner() is none) == any turn: Turn { is_legal(game, turn) }

  prove every to: Spot {
    may_step(game.fits, game.yarn, to) == is_legal(game, Turn { to })
  }

  prove every fit: Fit {
    if game.may_alter(fit) {
      any turn: Turn { is_legal(game, turn) }
    }
  } by {
    prove every to: Spot {
      may_step(altered(game.fits, fit), game.yarn, to)
        == is_legal(game, Turn { alteration: fit, to })
    }
  }
}
