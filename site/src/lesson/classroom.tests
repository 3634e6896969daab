// Opening the lesson, turning its pages and playing on from one.
import test_tabs { css, open_tab, wait }
import ../testing/fixtures { short_match }
import ../testing/playing { click_all, open_for_two, open_long_lesson, open_short_lesson, pin }
import ../testing/reading { gold, has_focus, offered, prompt }

with test_tabs

test "the arrow keys turn the pages, and stop at the first" {
  tab = open_long_lesson()
  for key in ["left", "right", "right", "left"] { tab.press(key) }
  expect tab.attribute("Position 2", "aria-current") == "step"
}

test "playing on from a position hides the pairing again" {
  tab = open_long_lesson()
  click_all(tab, ["Position 3", "Play on from here"])
  expect gold(tab) == "" and offered(tab) == ["1", "3", "7"]
  expect tab.is_enabled("Alter a fit")
  click_all(tab, ["Unpick", "Unpick"])
  expect tab.is_disabled("Unpick")
}

test "the focus stays in the lesson when its first page or its last is reached" {
  tab = open_short_lesson()
  (from, button, arrow) = each(("Position 5", "Later", "right"), ("Position 2", "Earlier", "left"))
  tab.click(from)
  tab.press_in(button, each("enter", arrow))
  expect tab.is_disabled(button) and has_focus(tab, ".lesson")
}

test "playing on from the lesson takes the focus to the match's controls" {
  tab = open_short_lesson()
  tab.press_in("Play on from here", "enter")
  expect has_focus(tab, ".prompt .tools")
}

test "each bead tells a screen reader who could force a win, and whether one slipped" {
  tab = open_short_lesson()
  expect tab.count(css(".bead")) == 6
  expect tab.attribute("Position 1", "aria-description")
    == "The arms could force a win. A win slipped here."
  for number in 2..=6 {
    expect tab.attribute("Position {number}", "aria-description")
      == "The sleeves could force a win."
  }
}

test "the count of ribbons stays until the lesson opens, and Escape doesn't close that" {
  tab = open_for_two()
  pin(tab, "2c 6j")
  click_all(tab, ["Done"] + short_match)
  expect tab.texts(css(".count")) == ["1 ribbon pinned (arm 2 to Zigzag)"]
  expect not tab.is_visible("Pin ribbons")
  tab.click("Reveal the hidden pairing")
  expect tab.count(css(".count")) == 0 and tab.is_visible("So that's how it goes on!")
  tab.click("Later")
  expect tab.is_visible("Follow the gold, I suppose.")
  tab.press("escape")
  expect tab.attribute("Position 2", "aria-current") == "step"
}

test "against a rival, only the player's own turns can be played on from" {
  tab = open_tab("/")
  click_all(tab, ["Sepia", "Arm 1"])
  wait(1s)
  click_all(tab, ["Arm 6", "Sew it", "Arm 6"])
  wait(2s)
  expect prompt(tab).starts_with("Sepia wins")
  tab.click("Reveal the hidden pairing")
  expect tab.count(css(".bead")) == 6
  sleeves = tab.texts(css(".peg.sleeves"))
  for number in 1..=6 {
    tab.click("Position {number}")
    expect tab.is_visible("Play on from here") == (number is 1 | 3 | 4)
    deed = tab.texts(css(".deed"))[0]
    expect sleeves.any(sleeve => deed == "Sepia chose {sleeve}.") == (number is 2 | 5)
    expect (deed == "You had nowhere to go.") == (number == 6)
  }
}
