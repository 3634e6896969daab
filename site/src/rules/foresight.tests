import random
import ./helpers { fit, game_after, random_game }
import ./patterns { Pattern, from_rag_bag }

// Tries every step and every alteration, and knows nothing of pairings.
fn mover_wins(game: Game) -> Bool {
  for to in game.steps() {
    var next = copy game
    if next.step(to) and not mover_wins(next) { return true }
  }

  if not game.has_alteration(game.mover()) { return false }
  for arm in 0..8 {
    for sleeve in 0..game.sleeve_count {
      var next = copy game
      if next.alter(fit(arm, sleeve)) and mover_wins(next) { return true }
    }
  }

  false
}

test "the favorite is the one that an exhaustive search finds" {
  set_time_limit(120s)
  var rng = random.new(8), arms_wins = 0
  for round in 0..300 {
    var game = random_game(edit rng, 9 + round % 12, round % 7)
    if round % 3 == 0 and rng.choice(altering_turns(game)) is some(turn) {
      game = after(game, turn)
    }

    wins = mover_wins(game)
    expect (favorite(game) == game.mover()) == wins
    expect (winning_turn(game) is not none) == wins
    if favorite(game) == :arms { arms_wins += 1 }
  }

  // The comparison would say little if one side won nearly always.
  expect 50 < arms_wins < 250
}

// These are made to be close, so they reach the positions that no pairing settles.
test "the exhaustive search agrees on the cardigans that the page deals" {
  set_time_limit(120s)
  cardigans = Pattern.all.map(pattern => pattern.cardigan()) + List.filled_by(20, from_rag_bag)
  for cardigan in cardigans {
    expect (favorite(Game(cardigan)) == :arms) == mover_wins(Game(cardigan))
  }
}

test "with no spare arm, the last alteration wins by snipping a pair" {
  var fits = List.filled_by(8, arm => fit(arm, arm))
  var game = game_after(fits + [fit(1, 9)], [:arm(0)])
  game = after(game, Turn { alteration: fit(0, 9), to: :sleeve(9) })
  expect winning_turn(game) == Turn { alteration: fit(1, 1), to: :arm(1) }
}

test "a winning turn keeps its alteration if it can" {
  game = game_after(List.filled_by(8, arm => fit(arm, arm)), [:arm(3)])
  expect winning_turn(game) == Turn { to: :sleeve(3) }
}
