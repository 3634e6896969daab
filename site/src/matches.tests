import ./rules/fits { Fit, Spot }

fn record_of(moves: [Move]) -> Record {
  Record { origin: :pattern(:first_fitting), rival: :friend, moves, has_had_help: false }
}

const arm_2 = Move.step(:arm(1))
const hearts = Move.step(:sleeve(4))
const lace = Move.step(:sleeve(8))
const sew_lace = Move.alter(Fit { arm: 1, sleeve: 8 })

test "a record is played again move by move" {
  played = Match.replay(record_of([arm_2, sew_lace, lace])) else panic("those are allowed")
  expect played.history.map(game => (game.yarn.size, game.fits.size)) == [(0, 20), (1, 20), (1, 21)]
  expect played.game.yarn == [Spot.arm(1), Spot.sleeve(8)]
}

test "a record that breaks a rule is no match" {
  moves: List<Move> = each(
    [arm_2, hearts, arm_2],
    [arm_2, lace],
    [hearts],
    [arm_2, sew_lace, sew_lace],
    [Move.alter(Fit { arm: 0, sleeve: 11 })],
  )
  expect Match.replay(record_of(moves)) is none
}

test "going back drops the later moves, and counts as help" {
  var played = Match.replay(record_of([arm_2, sew_lace, lace])) else panic("those are allowed")
  played.go_back_to(1)
  expect Match.replay(Record { ..record_of([arm_2]), has_had_help: true }) == played
}

fn after(moves: [Move]) -> Match {
  Match.replay(record_of(moves)) else panic("those are allowed")
}

fn make(edit played: Match, move: Move) {
  played.advance(move.made_in(played.game) else panic("that's allowed"))
}

// Arms 2 and 3 both fit Zigzag, and arms 2 and 4 both fit Hearts.
const two_zigzag = Fit { arm: 1, sleeve: 2 }
const two_hearts = Fit { arm: 1, sleeve: 4 }
const three_zigzag = Fit { arm: 2, sleeve: 2 }
const four_hearts = Fit { arm: 3, sleeve: 4 }

test "a pair takes the place of the ribbons at its ends, and comes off if it's chosen again" {
  var played = after([])
  expect played.choose_pair(two_zigzag) and played.choose_pair(four_hearts)
  expect played.pinned() == [two_zigzag, four_hearts]
  expect played.choose_pair(two_hearts) and played.pinned() == [two_hearts]
  expect played.choose_pair(two_hearts) and played == after([])
}

test "the yarn's end can be pinned, but not what it has passed, or a pair that doesn't fit" {
  var played = after([arm_2, hearts])
  expect not played.choose_pair(each(two_zigzag, two_hearts, Fit { arm: 2, sleeve: 8 }))
  expect played.choose_pair(four_hearts) and played.pinned() == [four_hearts]
}

test "a ribbon comes off when it's passed or snipped, and going back restores it" {
  var played = after([arm_2])
  expect played.choose_pair(two_zigzag) and played.choose_pair(four_hearts)
  make(edit played, each(hearts, Move.alter(two_zigzag)))
  expect played.pinned() == [four_hearts]
  played.unpin_all()
  expect played.pinned() == [] and Match.replay(played.record) == played
  played.go_back_to(1)
  expect played.pinned() == [two_zigzag, four_hearts]
}

test "a record whose ribbons break a rule in any position is a match without any" {
  ribbons: List<List<Fit>> = each(
    [[two_zigzag, three_zigzag], [], [four_hearts]],
    [[two_zigzag, two_hearts], [], [four_hearts]],
    [[four_hearts, four_hearts], [], []],
    [[four_hearts], [Fit { arm: 2, sleeve: 8 }], []],
    [[four_hearts], [], [two_zigzag]],
    [[four_hearts], [four_hearts]],
    [[four_hearts], [], [], []],
  )
  expect Match.replay(Record { ..record_of([arm_2, hearts]), ribbons })?.record.ribbons
    == [[], [], []]
}
