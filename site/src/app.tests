import test_tabs { css, open_tab }
import ./testing/fixtures { short_ending, to_short_lesson }
import ./testing/playing { click_all, open_for_two }
import ./testing/reading { commentary, fit_lines, offered, prompt, strands }

with test_tabs

test "the first cardigan is drawn with all of its sleeves and fits" {
  tab = open_for_two()
  expect tab.count(css(".sleeve")) == 10
  expect fit_lines(tab) == "1a 1b 1c 1d 2c 2e 3c 3f 4e 4f 5e 5h 6f 6g 6i 6j 7c 7h 8f 8h"
  expect offered(tab) == ["1", "2", "3", "4", "5", "6", "7", "8"]
}

test "the short match goes as README.md shows it" {
  tab = open_tab("/")
  expect tab.is_visible("First Fitting") and tab.is_visible("Start a match against")
  tab.click("A friend")
  expect tab.is_visible("Choose any arm to begin the yarn.")
  tab.click("Arm 1")
  expect offered(tab) == ["Stripes", "Spots", "Zigzag", "Argyle"]
  tab.click("Spots")
  expect tab.is_visible("Spots has no fit left, but you can sew one. Pick an arm.")
  click_all(tab, short_ending)
  expect tab.is_visible("The sleeve tailor wins")
  tab.click("Reveal the hidden pairing")
  expect tab.count(css(".gold path")) == 6 and tab.texts(css(".left-over .tag")).has("2")
  expect commentary(tab)[1]
    == "The arm tailor chose arm 1. That let the win slip. The way to keep it was to choose arm 2."
  tab.click("Later")
  expect tab.count(css(".bead")) == 6 and tab.attribute("Position 2", "aria-current") == "step"
}

test "the yarn follows each choice, and dresses the arms that it leaves" {
  tab = open_for_two()
  click_all(tab, ["Arm 2", "Hearts", "Arm 4", "Cable"])
  expect strands(tab) == "2e 4e 4f"
  expect fit_lines(tab, selector: ".passed") == "2c 2e 4e 4f 5e"
  expect fit_lines(tab, selector: ".next") == "3f 6f 8f" and offered(tab) == ["3", "6", "8"]
  expect tab.count(css(".worn")) == 2
  expect tab.attribute(css(".worn[data-arm='3']"), "fill") == "url(#knit-5)"
}

test "a choice that breaks a rule is refused, with the reason" {
  tab = open_for_two()
  tab.click("Lace")
  expect prompt(tab).ends_with("The yarn has to begin at an arm.")
  click_all(tab, ["Arm 2", "Lace"])
  expect prompt(tab).ends_with("Lace doesn't fit arm 2.")
  tab.click("Arm 3")
  expect prompt(tab).ends_with("The yarn has to go to a sleeve next.")
  click_all(tab, ["Hearts", "Arm 2"])
  expect prompt(tab).ends_with("The yarn has already visited arm 2.")
  expect strands(tab) == "2e"
  tab.click("Arm 5")
  expect prompt(tab).ends_with("Choose a sleeve that fits arm 5.")
}

test "pointing at a spot picks out its fits, and a screen reader is told them" {
  tab = open_for_two()
  click_all(tab, ["Arm 2", "Hearts"])
  tab.hover("Zigzag")
  expect fit_lines(tab, selector: ".inspected") == "1c 3c 7c"
  expect tab.attribute("Zigzag", "aria-description") == "Fits arm 1, arm 3, arm 7"
  expect tab.attribute("Arm 2", "aria-description") == "Visited"
}

test "no screen keeps words in a tooltip, which only a mouse can bring up" {
  tab = open_for_two()
  for label in to_short_lesson + ["Patterns"] {
    tab.click(label)
    expect tab.count(css("[title], svg title")) == 0
  }
}

test "twelve sleeves fit on a phone, with a button each" {
  tab = open_for_two()
  tab.resize(360, 740)
  click_all(tab, ["Patterns", "The Kraken"])
  expect not tab.overflows_horizontally(css("html"))
  pegs = tab.bounding_boxes(css(".peg"))
  expect pegs.size == 20
  for at in 1..pegs.size { expect not pegs[at].overlaps(pegs[at - 1]) }
}

test "the cardigan's name shows at every width, clear of its neighbors" {
  tab = open_for_two()
  tab.resize(each(320, 360, 699, 700, 1280), 740)
  click_all(tab, ["Patterns", "A random one from the rag bag"])
  name = tab.bounding_box(css(".masthead p", text: "From the rag bag"))
  for other in [css("h1"), css(".masthead button"), css("main")] {
    expect not name.overlaps(tab.bounding_box(other))
  }

  expect not tab.overflows_horizontally(css("html"))
}

test "the page survives being clicked at random while ribbons are being checked" {
  set_time_limit(120s)
  tab = open_for_two()
  click_all(tab, ["Pin ribbons", "Arm 2", "Hearts", "Check"])
  tab.run_random_steps(80)
}

test "the page survives being clicked at random" {
  set_time_limit(120s)
  tab = open_tab("/")
  tab.click(each("Sepia", "A friend"))
  tab.run_random_steps(80)
}
