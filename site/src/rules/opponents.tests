import ./fits { Side }
import ./foresight { favorite }
import ./helpers { fit, game_after, random_game }

// `after` panics on an illegal turn, so this checks each one too.
fn winner_of(take game: Game, side: Side, skill: Skill, rival: Skill, edit rng: Rng) -> Side? {
  while choose_turn(if game.mover() == side { skill } else { rival }, game, rng.below(1000))
      is some(turn) {
    expect game.winner() is none
    game = after(game, turn)
  }

  expect game.winner() is not none
  game.winner()
}

test "the master wins whenever it's the favorite, with alterations still to spend" {
  rival = each(Skill.apprentice, Skill.journeyman, Skill.master)
  var rng = random.new(1)
  for round in 0..40 {
    game = random_game(edit rng, 12 + round % 12, round % 3)
    side = favorite(game)
    expect winner_of(game, side, :master, rival, edit rng) == side
  }
}

test "the journeyman beats the apprentice more often than not" {
  var rng = random.new(2), wins = 0
  for _ in 0..100 {
    game = random_game(edit rng, 14, 0)
    for side in Side.all {
      if winner_of(game, side, :journeyman, :apprentice, edit rng) == side { wins += 1 }
    }
  }

  expect wins > 110
}

test "the journeyman sees a dead end coming" (seed: Int) {
  game = game_after([fit(0, 0), fit(1, 0), fit(1, 1), fit(0, 2), fit(2, 2)], [:arm(0)])
  expect choose_turn(:journeyman, game, seed) == Turn { to: :sleeve(0) }
}

test "a rival who's stuck sews a fit, and has no turn once the match is over" (seed: Int) {
  skill = each(Skill.apprentice, Skill.journeyman, Skill.master)
  var game = game_after([], [:arm(0)])
  for _ in 0..2 {
    turn = choose_turn(skill, game, seed) else panic("the match isn't over")
    expect turn.alteration is not none
    game = after(game, turn)
  }

  expect game.winner() == :arms and choose_turn(skill, game, seed) is none
}
