import test_tabs { BrowserTab, css, open_tab, wait }
import ../testing/fixtures { short_ending, short_match, short_opening, the_six }
import ../testing/playing { click_all, open_for_two, open_short_lesson, pin }
import ../testing/reading {
  crowded, has_focus, lines, offered, pinned, prompt, slip_marks, strands,
}

with test_tabs

// The arms begin well, go wrong at arm 1, and have to spend their alteration.
fn open_lesson() -> BrowserTab {
  tab = open_for_two()
  click_all(tab, ["Arm 2", "Zigzag"] + short_match)
  expect lines(tab, ".gold") == ""
  tab.click("Reveal the hidden pairing")
  tab
}

// The reason for the pairing's size has tests of its own.
fn commentary(tab: BrowserTab) -> List<Text> { tab.texts(css(".lesson p:not(.reason)")) }

fn reason(tab: BrowserTab) -> Text { tab.texts(css(".lesson .reason")).join("") }

test "the lesson opens on a largest pairing of the whole cardigan" {
  tab = open_lesson()

  // Six arms share four sleeves, so two of them go without.
  expect commentary(tab)[0].starts_with("At most 6 arms can wear a sleeve at once")
  expect lines(tab, ".gold") == "1a 3f 4e 5h 6g 7c"
  expect tab.texts(css(".left-over .tag")) == ["2", "8", "Spots", "Argyle", "Lace", "Stars"]
  expect tab.count(css(".worn")) == 6 and strands(tab) == ""
  expect tab.attribute("Arm 4", "aria-description") == "Paired with Hearts"
}

test "the beads show who could win, and mark the slip" {
  tab = open_lesson()
  expect tab.texts(css(".bead")) == ["", "", "!", "", "", "", "", ""]
  expect tab.count(css(".bead.arms")) == 3 and tab.count(css(".bead.sleeves")) == 5
  tab.click("Position 3")
  expect strands(tab) == "2c" and lines(tab, ".gold").contains("3c")
  expect commentary(tab) == [
    "The largest pairing of what's left has 6 pairs. It can't do without Zigzag, so the ribbon to arm 3 wins on these fits.",
    "The arm tailor chose arm 1. That let the win slip. The way to keep it was to choose arm 3.",
  ]
}

test "the lesson tells of a leftover end, an alteration, an upset and the finish" {
  tab = open_lesson()
  tab.click("Later")
  expect commentary(tab)[0]
    .ends_with("Arm 2 is left over, so wherever the yarn goes, a ribbon has the answer.")
  tab.click("Position 5")
  expect commentary(tab) == [
    "The largest pairing of what's left has 4 pairs. Spots is left over, with no fit at all.",
    "The arm tailor sewed arm 6 to Spots.",
  ]

  tab.click("Position 8")
  expect commentary(tab)[1] == "The arm tailor had nowhere to go." and tab.is_disabled("Later")
  expect not tab.is_visible("Play on from here")
  click_all(tab, ["Position 5", "Play on from here", "Arm 7", "Sew it", "Arm 7"])
  click_all(tab, ["Alter a fit", "Arm 7", "Argyle", "Sew it", "Argyle"])
  click_all(tab, ["Reveal the hidden pairing", "Position 7"])
  expect commentary(tab)[1].starts_with("Even so, the sleeves can force a win")
}

test "the arrow keys turn the pages, and stop at the first" {
  tab = open_lesson()
  for key in ["left", "right", "right", "left"] { tab.press(key) }
  expect tab.attribute("Position 2", "aria-current") == "step"
}

test "playing on from a position hides the pairing again" {
  tab = open_lesson()
  click_all(tab, ["Position 3", "Play on from here"])
  expect lines(tab, ".gold") == "" and offered(tab) == ["1", "3", "7"]
  expect tab.is_enabled("Alter a fit")
  click_all(tab, ["Unpick", "Unpick"])
  expect tab.is_disabled("Unpick")
}

test "the opening's moral depends on whether an arm is left over" {
  tab = open_lesson()
  expect commentary(tab)[0].contains("Begin at an arm that's left over")
  click_all(tab, ["Next cardigan", "Arm 8", "Stars", "Arm 7", "Sew it", "Arm 7"])
  click_all(tab, ["Alter a fit", "Arm 7", "Lace", "Sew it", "Lace", "Reveal the hidden pairing"])
  expect tab.count(css(".gold path")) == 8
  expect commentary(tab) == [
    "All 8 arms can wear a sleeve at once, as the gold ribbons show. "
      + "So wherever the yarn begins, the sleeves can keep answering along a ribbon.",
    "The arm tailor chose arm 8.",
  ]
}

test "the focus stays in the lesson when its first page or its last is reached" {
  tab = open_short_lesson()
  (from, button, arrow) = each(("Position 5", "Later", "right"), ("Position 2", "Earlier", "left"))
  tab.click(from)
  tab.press_in(button, each("enter", arrow))
  expect tab.is_disabled(button) and has_focus(tab, ".lesson")
}

test "playing on from the lesson takes the focus to the match's controls" {
  tab = open_short_lesson()
  tab.press_in("Play on from here", "enter")
  expect has_focus(tab, ".prompt .tools")
}

test "each bead tells a screen reader who could force a win, and whether one slipped" {
  tab = open_short_lesson()
  expect tab.count(css(".bead")) == 6
  expect tab.attribute("Position 1", "aria-description")
    == "The arms could force a win. A win slipped here."
  for number in 2..=6 {
    expect tab.attribute("Position {number}", "aria-description")
      == "The sleeves could force a win."
  }
}

test "the board marks a slip's mistake and the way to keep the win, on that page alone" {
  tab = open_short_lesson()
  expect slip_marks(tab, "mistake") == ["Arm 1"] and slip_marks(tab, "remedy") == ["Arm 2"]
  expect tab.count(css(".mistake > rect")) == 2 and tab.count(css(".remedy > circle")) == 2
  tab.click("Later")
  expect slip_marks(tab, "mistake") == [] and slip_marks(tab, "remedy") == []
}

test "an alteration that was a mistake is marked along its fit" {
  tab = open_for_two()
  click_all(tab, ["Patterns", "Sunday Best", "Arm 5", "Alter a fit", "Arm 2", "Stars", "Sew it"])
  click_all(tab, ["Cable", "Arm 7", "Reveal the hidden pairing", "Position 2"])
  expect slip_marks(tab, "mistake") == ["2j", "sew"]
  expect slip_marks(tab, "remedy") == ["5e", "Hearts"]
}

test "a step that only lacked an alteration has both marks, side by side" {
  tab = open_for_two()
  tab.resize(360, 740)
  click_all(tab, ["Patterns", "Rock Pool", "Arm 7", "Cable", "Arm 4", "Argyle", "Arm 1", "Zigzag"])
  click_all(tab, ["Arm 2", "Tartan", "Sew it", "Tartan", "Arm 6", "Waves", "Arm 5"])
  click_all(tab, ["Reveal the hidden pairing", "Position 10"])
  expect slip_marks(tab, "mistake") == ["6h", "Arm 6"]
  expect slip_marks(tab, "remedy") == ["6e", "6h", "snip", "Arm 6"]
  expect not tab.bounding_box(css(".flag.mistake")).overlaps(tab.bounding_box(css(".flag.remedy")))
}

test "the lesson gives Check's reason, and counts the player's ribbons but draws only the gold" {
  tab = open_for_two()
  pin(tab, the_six)
  click_all(tab, ["Done"] + short_opening + ["Pin ribbons", "Done"] + short_ending)
  tab.click("Reveal the hidden pairing")
  expect reason(tab)
    == "No pairing is larger: arms 2, 3, 4, 5, 7 and 8 fit only Zigzag, Hearts, Cable and Tartan, so two must go without."
  expect crowded(tab) == "Arm 2, Arm 3, Arm 4, Arm 5, Arm 7, Arm 8, Zigzag, Hearts, Cable, Tartan"
  for (number, count) in [(6, 4), (3, 5), (1, 6)] {
    tab.click("Position {number}")
    expect commentary(tab)[1]
      == "You had pinned {count} of a possible {count}. {count} of the gold ribbons are yours."
    expect pinned(tab) == "" and tab.count(css(".gold path")) == count
  }

  tab.click("Play on from here")
  expect pinned(tab) == the_six and crowded(tab) == ""
}

test "only a position that had ribbons counts them, as they last stood there" {
  tab = open_for_two()
  tab.click("Arm 1")
  pin(tab, "1a 2c 3f 2c")
  click_all(tab, ["Done", "Spots", "Pin ribbons", "Clear", "Done"] + short_ending)
  tab.click("Reveal the hidden pairing")
  for number in 1..=6 {
    tab.click("Position {number}")
    expect tab.texts(css(".lesson .credit")).join("")
      == if number == 2 {
        "You had pinned 2 of a possible 6. 2 of the gold ribbons are yours."
      } else {
        ""
      }
  }
}

test "an upset names a winning turn just once, if it's the turn of the tailor who can force it" {
  tab = open_for_two()
  click_all(tab, ["Arm 2", "Alter a fit", "Arm 2", "Lace", "Sew it", "Lace", "Arm 6", "Stars"])
  click_all(tab, ["Arm 1", "Sew it", "Arm 1", "Spots", "Reveal the hidden pairing"])
  for number in 1..=tab.count(css(".bead")) {
    tab.click("Position {number}")
    expect not tab.has_text(css(".lesson"), "You had pinned")
  }

  upset = "Even so, the arms can force a win, since they still have an alteration."
  for (number, way) in [(3, ""), (4, " One way is to choose arm 6."), (6, "")] {
    tab.click("Position {number}")
    expect commentary(tab)[1] == upset + way
  }

  expect commentary(tab)[2..] == [
    "The arm tailor sewed arm 1 to Stars. That let the win slip. "
      + "The way to keep it was to sew arm 3 to Stars, then choose arm 3.",
  ]
}

test "the count of ribbons stays until the lesson opens, and Escape doesn't close that" {
  tab = open_for_two()
  pin(tab, "2c 6j")
  click_all(tab, ["Done"] + short_match)
  expect tab.texts(css(".count")) == ["1 ribbon pinned (arm 2 to Zigzag)"]
  expect not tab.is_visible("Pin ribbons")
  tab.click("Reveal the hidden pairing")
  expect tab.count(css(".count")) == 0 and tab.is_visible("So that's how it goes on!")
  tab.click("Later")
  expect tab.is_visible("Follow the gold, I suppose.")
  tab.press("escape")
  expect tab.attribute("Position 2", "aria-current") == "step"
}

test "against a rival, only the player's own turns can be played on from" {
  tab = open_tab("/")
  click_all(tab, ["Sepia", "Arm 1"])
  wait(1s)
  click_all(tab, ["Arm 6", "Sew it", "Arm 6"])
  wait(2s)
  expect prompt(tab).starts_with("Sepia wins")
  tab.click("Reveal the hidden pairing")
  expect tab.count(css(".bead")) == 6
  sleeves = tab.texts(css(".peg.sleeves"))
  for number in 1..=6 {
    tab.click("Position {number}")
    expect tab.is_visible("Play on from here") == (number is 1 | 3 | 4)
    deed = tab.texts(css(".deed"))[0]
    expect sleeves.any(sleeve => deed == "Sepia chose {sleeve}.") == (number is 2 | 5)
    expect (deed == "You had nowhere to go.") == (number == 6)
  }
}
