// What the player is doing, which is only ever one thing.
import ./draft { Draft }
import ./rules/checking { Verdict }
import ./rules/fits { Fit, Spot }
import ./rules/game { Game, fits_in_play }

// Altering and pinning each have the ends that are picked so far. Pinning also has Check's verdict,
// until the ribbons change.
pub type Mode =
  | waiting_for_rival
  | stepping
  | altering(so_far: Draft)
  | pinning(so_far: Draft, verdict: Verdict?)
  | finished
  | in_lesson(index: Int)

pub fn Mode.takes_choices(self) -> Bool { self is :stepping | :altering(_) | :pinning(_, _) }

// Whether it would make sense to choose this spot now.
pub fn Mode.offers(self, game: Game, spot: Spot) -> Bool {
  match self {
    :stepping => game.steps().has(spot)
    :altering(so_far) => so_far.can_pick(game, spot) and so_far.lacks(spot.side())
    :pinning(so_far, _) => so_far.lacks(spot.side())
      and fits_in_play(game).any(fit => fit.touches(spot) and so_far.leads_to(fit))
    :waiting_for_rival | :finished | :in_lesson(_) => false
  }
}

// The ends that are picked, in a mode where choosing a spot picks it.
pub table Mode.draft(self) -> Draft? {
  :altering(so_far)   => so_far
  :pinning(so_far, _) => so_far
  else                => none
}

// The alteration that's ready to be made, once both of its ends are picked.
pub fn Mode.proposal(self) -> Fit? {
  if self is :altering(so_far) { so_far.fit() } else { none }
}

pub fn Mode.verdict(self) -> Verdict? {
  if self is :pinning(_, verdict) { verdict } else { none }
}
