import ./rules/helpers { game_after, longest_yarn, longest_yarns_fits }

test "a match that dresses every arm says so" {
  game = game_after(longest_yarns_fits, longest_yarn)
  expect ending(game) == "All eight arms are dressed, so there's none left to choose."
  expect remark(game) == "Every arm! I'm so warm."
}

test "a crowd with one sleeve, or none, is told in a proper sentence" {
  expect why_none_is_larger(Crowd { arms: [6], sleeves: [] })
    == "No pairing is larger: arm 7 fits no sleeve that's left, so one must go without."
  expect why_none_is_larger(Crowd { arms: [0, 6], sleeves: [8] })
    == "No pairing is larger: arms 1 and 7 fit only Lace, so one must go without."
  expect why_none_is_larger(Crowd { arms: [0, 1, 2, 3, 4, 5, 6, 7], sleeves: [] })
    .ends_with("7 and 8 fit no sleeve that's left, so eight must go without.")
}
