import random
import ./helpers { behind, fit, game_after, left_of, most_pairs, random_game }
import ./patterns { Pattern }

test "the crowd changes as the yarn leaves its arms and sleeves behind" {
  fits = Pattern.first_fitting.cardigan().fits
  expect crowd_of(game_after(fits, [])) == Crowd { arms: [1, 2, 3, 4, 6, 7], sleeves: [2, 4, 5, 7] }
  expect crowd_of(game_after(fits, [:arm(1), :sleeve(4), :arm(3)]))
    == Crowd { arms: [2, 3, 4, 6, 7], sleeves: [2, 5, 7] }
}

test "an arm with no fit is in the crowd, and there's none if every arm can be dressed" {
  expect crowd_of(game_after(List.filled_by(7, n => fit(n, n)), []))
    == Crowd { arms: [7], sleeves: [] }
  expect crowd_of(Game(Pattern.sunday_best.cardigan())) == Crowd { arms: [], sleeves: [] }
}

test "the crowd is what an exhaustive search finds" (seed: Int) {
  var rng = random.new(seed)
  game = random_game(edit rng, each(10, 16), each(0, 2, 5))
  fits = left_of(game)
  left = every_arm.filter(arm => not behind(game).has(:arm(arm)))
  most = most_pairs(fits, 0, [])
  crowd = crowd_of(game)
  expect crowd.arms
    == left.filter(arm => most_pairs(fits.filter(one => one.arm != arm), 0, []) == most)
  expect crowd.sleeves
    == Set.of(fits.filter(one => crowd.arms.has(one.arm)).map(one => one.sleeve)).keys().sorted()
  expect crowd.going_without() == left.size - most
}
