// Why the yarn's length tells whether a stuck tailor can sew a fit.
part of game

proof fn the_eighth_sleeve_leaves_no_arm(game: Game) {
  claim if game.yarn.size == 2 * arm_count {
    every arm: Arm { game.yarn.has(:arm(arm)) }
  }

  fits.half_are_arms(game.yarn)
  fits.arms_run_out(game.yarn)
}

proof fn until_then_a_fit_can_be_sewn(game: Game) {
  claim if game.yarn.size < 2 * arm_count and game.has_alteration(game.mover()) {
    has_step(game.fits, game.yarn) or any fit: Fit { game.may_alter(fit) }
  }

  fits.half_are_arms(game.yarn)
  if game.yarn.size >= 2 * arm_count or not game.has_alteration(game.mover()) { return }
  prove if game.yarn.is_empty() { may_step(game.fits, game.yarn, :arm(0)) }
  end = game.yarn.last() else return
  fits.one_is_left(game.mover(), game.sleeve_count, game.yarn)
  prove every to: Spot {
    if to.side() == game.mover()
        and to.index() < arm_count + game.sleeve_count
        and not game.yarn.has(to) {
      may_step(game.fits, game.yarn, to) or any fit: Fit { game.may_alter(fit) }
    }
  } by {
    if Fit.between(end, to) is some(fit) and not game.fits.has(fit) {
      prove may_step(altered(game.fits, fit), game.yarn, to)
      prove game.may_alter(fit)
    }
  }
}
