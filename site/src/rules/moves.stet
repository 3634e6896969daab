// A single step or a single alteration, which is what a match is made of.
import ./fits { Fit, Spot }
import ./game { Game }

pub type Move = step(Spot) | alter(Fit)

// The position after this move, or none if the rules don't allow it.
pub fn Move.made_in(self, game: Game) -> Game? {
  claim if result is some(next) { next.follows(game) }

  var next = copy game
  is_allowed = match self {
    :step(to) => next.step(to)
    :alter(fit) => next.alter(fit)
  }

  if is_allowed { next } else { none }
}

// The move that led from one position to the next.
pub fn Move.between(game: Game, next: Game) -> Move {
  claim if next.follows(game) { result.made_in(game) == next }

  if next.yarn.get(game.yarn.size) is some(to) { return :step(to) }
  :alter(next.alterations[game.alterations.size].fit)
}
