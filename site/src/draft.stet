// An alteration that a player is still choosing. Its two ends can be picked in either order.
import ./rules/fits { Arm, Fit, Side, Sleeve, Spot }
import ./rules/game { Game }

pub data Draft { arm: Arm? = none, sleeve: Sleeve? = none }

pub fn Draft.fit(self) -> Fit? { Fit { arm: try @arm, sleeve: try @sleeve } }

pub fn Draft.has(self, spot: Spot) -> Bool {
  match spot {
    :arm(arm) => @arm == arm
    :sleeve(sleeve) => @sleeve == sleeve
  }
}

pub fn Draft.lacks(self, side: Side) -> Bool {
  if side == :arms { @arm is none } else { @sleeve is none }
}

// Whether each end that's been picked is one of this fit's.
pub fn Draft.leads_to(self, fit: Fit) -> Bool {
  (@arm is none or @arm == fit.arm) and (@sleeve is none or @sleeve == fit.sleeve)
}

// Picking an end for a second time lets it go.
pub fn Draft.picking(self, spot: Spot) -> Draft {
  match spot {
    :arm(arm) => Draft { ..self, arm: if @has(spot) { none } else { arm } }
    :sleeve(sleeve) => Draft { ..self, sleeve: if @has(spot) { none } else { sleeve } }
  }
}

// Whether the rules allow what picking this spot would make.
pub fn Draft.can_pick(self, game: Game, spot: Spot) -> Bool {
  if game.has_passed(spot) { return false }

  // A tailor who's stuck has to sew from the yarn's end, so only the other end is theirs to pick.
  if game.steps().is_empty() and spot.side() != game.mover() { return false }
  fit = @picking(spot).fit() else return true
  game.can_alter(fit)
}
