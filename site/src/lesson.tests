// The gold, as it's built on the player's ribbons.
import test_tabs { BrowserTab, css }
import ./reading { click_all, lines, open_for_two, pin, the_crossed_six }

with test_tabs

fn finish_short_match(tab: BrowserTab) {
  click_all(tab, ["Arm 6", "Sew it", "Arm 6", "Lace", "Reveal the hidden pairing"])
}

// The lesson of the short match, with these pinned before its first step.
fn open_lesson_with(ribbons: Str) -> BrowserTab {
  tab = open_for_two()
  pin(tab, ribbons)
  click_all(tab, ["Done", "Arm 1", "Spots"])
  finish_short_match(tab)
  tab
}

fn gold(tab: BrowserTab) -> Text { lines(tab, ".ribbons") }
fn moral_told(tab: BrowserTab) -> Text { tab.texts(css(".lesson p"))[0] }

test "a largest pairing that was pinned is the gold, and the page's words follow it" {
  tab = open_lesson_with(the_crossed_six)
  for number in 1..=2 {
    tab.click("Position {number}")
    expect gold(tab) == the_crossed_six
  }

  expect moral_told(tab).ends_with("so the ribbon to Argyle wins on these fits.")
  tab.click("Position 5")
  expect moral_told(tab).ends_with("so the ribbon to Stars wins on these fits.")
  tab.click("Position 6")
  expect gold(tab) == "2e 3f 5h 7c"
}

test "the lesson adds the rest, and the octopus wears them all" {
  tab = open_for_two()
  click_all(tab, ["Patterns", "Sunday Best"])
  pin(tab, "1b 2c 5e 8j")
  click_all(tab, ["Done", "Arm 8", "Tartan", "Arm 7", "Sew it", "Arm 7"])
  click_all(tab, ["Alter a fit", "Arm 7", "Lace", "Sew it", "Lace", "Reveal the hidden pairing"])
  expect gold(tab) == "1b 2c 3d 4a 5e 6g 7f 8j"
  for arm, sleeve in [1, 2, 3, 0, 4, 6, 5, 9] {
    expect tab.attribute(css(".worn[data-arm='{arm}']"), "fill") == "url(#knit-{sleeve})"
  }
}

test "with nothing pinned, the gold is the lesson's own" {
  tab = open_lesson_with("")
  tab.click("Position 2")
  expect gold(tab) == "1b 2c 3f 4e 5h 6g"
}
