// What a page says.
import test_tabs { css }
import ../rules/crowds { crowd_of }
import ../rules/helpers { game_after, longest_yarn, longest_yarns_fits }
import ../testing/fixtures { short_ending, short_opening, the_six }
import ../testing/playing { click_all, open_for_two, open_long_lesson, pin }
import ../testing/reading { commentary, credit_told, crowded, moral_told, pinned, reason_told }

with test_tabs

test "the lesson tells of a leftover end, an alteration, an upset and the finish" {
  tab = open_long_lesson()
  tab.click("Later")
  expect moral_told(tab)
    .ends_with("Arm 2 is left over, so wherever the yarn goes, a ribbon has the answer.")
  tab.click("Position 5")
  expect commentary(tab) == [
    "The largest pairing of what's left has 4 pairs. Spots is left over, with no fit at all.",
    "The arm tailor sewed arm 6 to Spots.",
  ]

  tab.click("Position 8")
  expect commentary(tab)[1] == "The arm tailor had nowhere to go." and tab.is_disabled("Later")
  expect not tab.is_visible("Play on from here")
  click_all(tab, ["Position 5", "Play on from here", "Arm 7", "Sew it", "Arm 7"])
  click_all(tab, ["Alter a fit", "Arm 7", "Argyle", "Sew it", "Argyle"])
  click_all(tab, ["Reveal the hidden pairing", "Position 7"])
  expect commentary(tab)[1].starts_with("Even so, the sleeves can force a win")
}

test "the opening's moral depends on whether an arm is left over" {
  tab = open_long_lesson()
  expect moral_told(tab).contains("Begin at an arm that's left over")
  click_all(tab, ["Next cardigan", "Arm 8", "Stars", "Arm 7", "Sew it", "Arm 7"])
  click_all(tab, ["Alter a fit", "Arm 7", "Lace", "Sew it", "Lace", "Reveal the hidden pairing"])
  expect tab.count(css(".gold path")) == 8
  expect commentary(tab) == [
    "All 8 arms can wear a sleeve at once, as the gold ribbons show. "
      + "So wherever the yarn begins, the sleeves can keep answering along a ribbon.",
    "The arm tailor chose arm 8.",
  ]
}

test "the lesson gives Check's reason, and counts the player's ribbons but draws only the gold" {
  tab = open_for_two()
  pin(tab, the_six)
  click_all(tab, ["Done"] + short_opening + ["Pin ribbons", "Done"] + short_ending)
  tab.click("Reveal the hidden pairing")
  expect reason_told(tab)
    == "No pairing is larger: arms 2, 3, 4, 5, 7 and 8 fit only Zigzag, Hearts, Cable and Tartan, so two must go without."
  expect crowded(tab) == "Arm 2, Arm 3, Arm 4, Arm 5, Arm 7, Arm 8, Zigzag, Hearts, Cable, Tartan"
  for (number, count) in [(6, 4), (3, 5), (1, 6)] {
    tab.click("Position {number}")
    expect commentary(tab)[1]
      == "You had pinned {count} of a possible {count}. {count} of the gold ribbons are yours."
    expect pinned(tab) == "" and tab.count(css(".gold path")) == count
  }

  tab.click("Play on from here")
  expect pinned(tab) == the_six and crowded(tab) == ""
}

test "only a position that had ribbons counts them, as they last stood there" {
  tab = open_for_two()
  tab.click("Arm 1")
  pin(tab, "1a 2c 3f 2c")
  click_all(tab, ["Done", "Spots", "Pin ribbons", "Clear", "Done"] + short_ending)
  tab.click("Reveal the hidden pairing")
  for number in 1..=6 {
    tab.click("Position {number}")
    expect credit_told(tab)
      == if number == 2 {
        "You had pinned 2 of a possible 6. 2 of the gold ribbons are yours."
      } else {
        ""
      }
  }
}

test "an upset names a winning turn just once, if it's the turn of the tailor who can force it" {
  tab = open_for_two()
  click_all(tab, ["Arm 2", "Alter a fit", "Arm 2", "Lace", "Sew it", "Lace", "Arm 6", "Stars"])
  click_all(tab, ["Arm 1", "Sew it", "Arm 1", "Spots", "Reveal the hidden pairing"])
  for number in 1..=tab.count(css(".bead")) {
    tab.click("Position {number}")
    expect not tab.has_text(css(".lesson"), "You had pinned")
  }

  upset = "Even so, the arms can force a win, since they still have an alteration."
  for (number, way) in [(3, ""), (4, " One way is to choose arm 6."), (6, "")] {
    tab.click("Position {number}")
    expect commentary(tab)[1] == upset + way
  }

  expect commentary(tab)[2..] == [
    "The arm tailor sewed arm 1 to Stars. That let the win slip. "
      + "The way to keep it was to sew arm 3 to Stars, then choose arm 3.",
  ]
}

test "the page on which all eight arms are dressed has a reason of its own" {
  game = game_after(longest_yarns_fits, longest_yarn)
  expect reason_for_size(game, crowd_of(game)) == "No pairing is larger: no arm is left."
}
