// How each of the page's tailors chooses a turn.
import random { Rng }
import ./fits { Fit, Spot, arm_count, may_step, most_fits, steps }
import ./forcing { is_winning, sure_winner }
import ./foresight { winning_turn }
import ./game { Game }
import ./strategy { can_win, winning_steps }
import ./turns { Turn, after, altering_turns, is_legal, plain_turns, turns_run_out_at_the_end }

part proofs/opponents

pub type Skill = apprentice | journeyman | master

// The seed decides between turns that look equally good.
pub fn choose_turn(skill: Skill, game: Game, seed: Int) -> Turn? {
  // Every tailor has a turn until the match is over, and it's a legal one.
  claim (result is none) == (game.winner() is not none)
  claim if result is some(turn) { is_legal(game, turn) }
  claim terminates
  claim never panics except ["deep recursion"]

  // The master keeps any win that she can force, whoever has an alteration left.
  claim if skill == :master and sure_winner(game) == game.mover() {
    result is some(turn) and is_winning(game, turn)
  }

  // Once both alterations are spent, the master turns every won position into a lost one for the
  // other tailor.
  claim if skill == :master and game.alterations.size == 2 and can_win(game.fits, game.yarn) {
    result is some(turn)
      and turn.alteration is none
      and may_step(game.fits, game.yarn, turn.to)
      and not can_win(game.fits, game.yarn + [turn.to])
  }

  var rng = random.new(seed)
  match skill {
    :apprentice => rng.choice(thrifty_turns(game))
    :journeyman => trickiest_turn(game, 2, edit rng)
    :master => perfect_turn(game, edit rng) else trickiest_turn(game, 4, edit rng)
  }
}

fn perfect_turn(game: Game, edit rng: Rng) -> Turn? {
  if game.alterations.size < 2 { return winning_turn(game) }
  proof forcing.the_endgame_is_the_plain_game(game)
  choices = winning_steps(game.fits, game.yarn)
  if choices.is_empty() { return none }
  Turn { to: choices[rng.below(choices.size)] }
}

// The turns of a tailor who keeps their alteration until they're stuck.
fn thrifty_turns(game: Game) -> List<Turn> {
  claim every turn in result { is_legal(game, turn) }
  claim result.is_empty() == (game.winner() is not none)

  proof turns_run_out_at_the_end(game)
  if game.steps().is_empty() { altering_turns(game) } else { plain_turns(game) }
}

// The turn that gives the other tailor the most ways to go wrong in their next few turns.
fn trickiest_turn(game: Game, turns_ahead: Int, edit rng: Rng) -> Turn? {
  var turns = thrifty_turns(game)
  rng.shuffle(edit turns)
  turns.min_by(turn => {
    next = after(game, turn)
    proof pigeonhole_in_range(next.fits, fit => fit.sleeve * arm_count + fit.arm, 0, most_fits)
    chance_to_last(next.fits, next.yarn, turns_ahead)
  })
}

// Chances are counted in millionths.
const certain = 1_000_000

// The chance that a mover who steps at random lasts this many turns, against the best replies.
fn chance_to_last(fits: [Fit], yarn: [Spot], turns: Int) -> Int {
  proved require fits.size <= most_fits
  claim 0 <= result <= certain

  if turns <= 0 { return certain }
  choices = steps(fits, yarn)
  if choices.is_empty() { return 0 }
  var total = 0
  for done, to in choices {
    invariant 0 <= total <= done * certain

    replies = steps(fits, yarn + [to])
    total += replies.map(reply => chance_to_last(fits, yarn + [to, reply], turns - 1)).min()
      else certain
  }

  total / choices.size
}
