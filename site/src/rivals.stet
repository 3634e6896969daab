// Who the player can sit across from.
import json { Json }
import ./rules/fits { Side }
import ./rules/forcing { sure_winner }
import ./rules/game { Game }
import ./rules/moves { Move }
import ./rules/opponents { Skill, choose_turn }

part proofs/rivals

// A friend has no skill of ours, since they take their own turns.
pub table Rival | title: Str | rank: Str     | skill: Skill? | habit: Str {
  prawn         | "Purl"     | "Apprentice"  | :apprentice   | "Purl the prawn grabs any fit at all."
  crab          | "Hem"      | "Journeyman"  | :journeyman   | "Hem the crab looks a few steps ahead."
  cuttlefish    | "Sepia"    | "Master"      | :master       | "Sepia the cuttlefish can see the hidden pairing."
  friend        | "A friend" | "Two players" | none          | "You and a friend take turns on this screen."
}

Rival is Json

// The position after the rival's next move. An alteration is a move of its own, so that the page
// can show it before the step.
pub fn Rival.move(self, game: Game, seed: Int) -> Game? {
  claim (result is none) == (self == :friend or game.winner() is not none)
  claim if result is some(next) { next.follows(game) }
  claim terminates
  claim never panics except ["deep recursion"]

  // The rival that the page calls Sepia, or a master, keeps any win that she can force.
  claim if (@title == "Sepia" or @rank == "Master") and sure_winner(game) == game.mover() {
    result is some(next) and sure_winner(next) == game.mover()
  }

  turn = try choose_turn(try @skill, game, seed)
  var next = copy game
  _ = if turn.alteration is some(fit) { next.alter(fit) } else { next.step(turn.to) }
  next
}
