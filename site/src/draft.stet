// An alteration or a ribbon that a player is still choosing. Its ends can be picked in any order.
import ./rules/fits { Arm, Fit, Side, Sleeve, Spot }
import ./rules/game { Game }

pub data Draft { arm: Arm? = none, sleeve: Sleeve? = none }

// A tailor who's stuck has to sew from the yarn's end, so that's picked for them.
pub fn Draft.new(game: Game) -> Draft {
  if game.steps().is_empty() and game.yarn.last() is some(end) { return Draft {}.picking(end) }
  Draft {}
}

pub fn Draft.fit(self) -> Fit? { Fit { arm: try @arm, sleeve: try @sleeve } }

pub fn Draft.has(self, spot: Spot) -> Bool {
  match spot {
    :arm(arm) => @arm == arm
    :sleeve(sleeve) => @sleeve == sleeve
  }
}

pub fn Draft.lacks(self, side: Side) -> Bool {
  if side == :arms { @arm is none } else { @sleeve is none }
}

// Whether each end that's been picked is one of this fit's.
pub fn Draft.leads_to(self, fit: Fit) -> Bool {
  (@arm is none or @arm == fit.arm) and (@sleeve is none or @sleeve == fit.sleeve)
}

// Picking an end for a second time lets it go.
pub fn Draft.picking(self, spot: Spot) -> Draft {
  match spot {
    :arm(arm) => Draft { ..self, arm: if @has(spot) { none } else { arm } }
    :sleeve(sleeve) => Draft { ..self, sleeve: if @has(spot) { none } else { sleeve } }
  }
}

// Whether the rules allow what picking this spot would make.
pub fn Draft.can_pick(self, game: Game, spot: Spot) -> Bool {
  claim if result and @picking(spot).fit() is some(made) { game.may_alter(made) }

  if game.has_passed(spot) { return false }

  // A tailor who's stuck can't let the yarn's end go.
  if game.steps().is_empty() and spot.side() != game.mover() { return false }
  fit = @picking(spot).fit() else return true
  game.can_alter(fit)
}

// A player can pick every alteration that the rules allow, beginning at either of its ends.
pub proof fn every_alteration_can_be_picked(game: Game, fit: Fit, first: Spot) {
  require game.may_alter(fit) and fit.touches(first) and not Draft(game).has(first)

  spec (halfway, second) = (Draft(game).picking(first), fit.across_from(first))
  claim Draft(game).fit() is none and Draft(game).can_pick(game, first)
  claim halfway.fit() == fit
    or (halfway.can_pick(game, second) and halfway.picking(second).fit() == fit)
}
