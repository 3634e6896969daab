// Where a win slipped: its bead, its marks and its remedy.
import test_tabs { css }
import ../testing/fixtures { the_crossed_six }
import ../testing/playing { click_all, open_for_two, open_long_lesson, open_short_lesson, pin }
import ../testing/reading { commentary, gold, moral_told, remedy_told, slip_marks, strands }

with test_tabs

test "the beads show who could win, and mark the slip" {
  tab = open_long_lesson()
  expect tab.texts(css(".bead")) == ["", "", "!", "", "", "", "", ""]
  expect tab.count(css(".bead.arms")) == 3 and tab.count(css(".bead.sleeves")) == 5
  tab.click("Position 3")
  expect strands(tab) == "2c" and gold(tab).contains("3c")
  expect commentary(tab) == [
    "The largest pairing of what's left has 6 pairs. It can't do without Zigzag, so the ribbon to arm 3 wins on these fits.",
    "The arm tailor chose arm 1. That let the win slip. The way to keep it was to choose arm 3.",
  ]
}

test "the board marks a slip's mistake and the way to keep the win, on that page alone" {
  tab = open_short_lesson()
  expect slip_marks(tab, "mistake") == ["Arm 1"] and slip_marks(tab, "remedy") == ["Arm 2"]
  expect tab.count(css(".mistake > rect")) == 2 and tab.count(css(".remedy > circle")) == 2
  tab.click("Later")
  expect slip_marks(tab, "mistake") == [] and slip_marks(tab, "remedy") == []
}

test "an alteration that was a mistake is marked along its fit" {
  tab = open_for_two()
  click_all(tab, ["Patterns", "Sunday Best", "Arm 5", "Alter a fit", "Arm 2", "Stars", "Sew it"])
  click_all(tab, ["Cable", "Arm 7", "Reveal the hidden pairing", "Position 2"])
  expect slip_marks(tab, "mistake") == ["2j", "sew"]
  expect slip_marks(tab, "remedy") == ["5e", "Hearts"]
}

test "a step that only lacked an alteration has both marks, side by side" {
  tab = open_for_two()
  tab.resize(360, 740)
  click_all(tab, ["Patterns", "Rock Pool", "Arm 7", "Cable", "Arm 4", "Argyle", "Arm 1", "Zigzag"])
  click_all(tab, ["Arm 2", "Tartan", "Sew it", "Tartan", "Arm 6", "Waves", "Arm 5"])
  click_all(tab, ["Reveal the hidden pairing", "Position 10"])
  expect slip_marks(tab, "mistake") == ["6h", "Arm 6"]
  expect slip_marks(tab, "remedy") == ["6e", "6h", "snip", "Arm 6"]
  expect not tab.bounding_box(css(".flag.mistake")).overlaps(tab.bounding_box(css(".flag.remedy")))
}

test "an opening's remedy is an arm that the gold leaves over" {
  (ribbons, arms) = each((the_crossed_six, "4 8"), ("", "2"))
  tab = open_short_lesson(pinning: ribbons)
  expect ribbons == "" or gold(tab) == ribbons
  expect arms.words().list().any(arm => {
    remedy_told(tab) == "The way to keep it was to choose arm {arm}."
      and slip_marks(tab, "remedy") == ["Arm {arm}"]
      and tab.texts(css(".left-over .tag")).has(arm)
  })
}

test "a remedy follows the gold ribbon that's said to win" {
  tab = open_for_two()
  arm = each(7, 3)
  pin(tab, "{arm}c")
  click_all(tab, ["Done", "Arm 2", "Zigzag", "Arm 1", "Stripes", "Arm 6", "Sew it", "Arm 6"])
  click_all(tab, ["Waves", "Reveal the hidden pairing", "Position 3"])
  expect moral_told(tab).ends_with("so the ribbon to arm {arm} wins on these fits.")
  expect remedy_told(tab) == "The way to keep it was to choose arm {arm}."
  expect slip_marks(tab, "remedy") == ["{arm}c", "Arm {arm}"]
}

test "a remedy leaves the gold where an alteration would beat it" {
  tab = open_for_two()
  click_all(tab, ["Patterns", "Hand-Me-Down"])
  pin(tab, "5f")
  click_all(tab, ["Done", "Arm 7", "Stars", "Arm 5", "Alter a fit", "Arm 3", "Cable", "Sew it"])
  click_all(tab, ["Cable", "Arm 3", "Stripes", "Arm 1", "Spots", "Arm 2"])
  click_all(tab, ["Reveal the hidden pairing", "Position 5"])
  expect gold(tab).contains("5f")
    and tab.has_text(css(".deed"), "chose Cable. That let the win slip")
  expect ["Zigzag", "Hearts", "Tartan"].any(
    sleeve => remedy_told(tab) == "The way to keep it was to choose {sleeve}."
  )
}
