import ./rules/helpers { game_after }

test "each rival has the skill that their rank says" {
  for rival in Rival.all {
    expect (rival.skill?.name else "two players") == rival.rank.lower_ascii()
  }
}

test "a rival who's stuck sews in one move, and follows the new fit in the next" (
  seed: Int,
  next_seed: Int,
) {
  rival = each(Rival.prawn, Rival.crab, Rival.cuttlefish)
  sewn = rival.move(game_after([], [:arm(3)]), seed) else panic("they can sew")
  expect sewn.yarn == [:arm(3)] and sewn.fits.size == 1
  expect rival.move(sewn, next_seed)?.yarn.last() == :sleeve(sewn.fits[0].sleeve)
}
