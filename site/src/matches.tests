import ./rules/fits { Fit, Spot }

fn record_of(moves: [Move]) -> Record {
  Record { origin: :pattern(:first_fitting), rival: :friend, moves, has_had_help: false }
}

const arm_2 = Move.step(:arm(1))
const hearts = Move.step(:sleeve(4))
const lace = Move.step(:sleeve(8))
const sew_lace = Move.alter(Fit { arm: 1, sleeve: 8 })

test "a record is played again move by move" {
  played = Match.replay(record_of([arm_2, sew_lace, lace])) else panic("those are allowed")
  expect played.history.map(game => (game.yarn.size, game.fits.size)) == [(0, 20), (1, 20), (1, 21)]
  expect played.game.yarn == [Spot.arm(1), Spot.sleeve(8)]
}

test "a record that breaks a rule is no match" {
  moves: List<Move> = each(
    [arm_2, hearts, arm_2],
    [arm_2, lace],
    [hearts],
    [arm_2, sew_lace, sew_lace],
    [Move.alter(Fit { arm: 0, sleeve: 11 })],
  )
  expect Match.replay(record_of(moves)) is none
}

test "going back drops the later moves, and counts as help" {
  var played = Match.replay(record_of([arm_2, sew_lace, lace])) else panic("those are allowed")
  played.go_back_to(1)
  expect Match.replay(Record { ..record_of([arm_2]), has_had_help: true }) == played
}
