// What the octopus can advise.
import ./rules/forcing { is_winning, sure_winner }
import ./rules/foresight { favorite, winning_turn }
import ./rules/game { Game }
import ./rules/turns { Turn }

pub type Hint = play(Turn) | unpick | hope

pub fn hint_for(game: Game, history: [Game]) -> Hint {
  claim (result is :play(_)) == (sure_winner(game) == game.mover())
  claim if result is :play(turn) { is_winning(game, turn) }

  // A tailor who's behind is sent back just when there's a win to go back to.
  claim if result is not :play(_) {
    (result == :unpick) == any earlier in history { sure_winner(earlier) == game.mover() }
  }

  claim terminates
  claim never panics except ["deep recursion"]

  if winning_turn(game) is some(turn) { return :play(turn) }
  if history.any(earlier => favorite(earlier) == game.mover()) { :unpick } else { :hope }
}
