import test_tabs { css, open_tab, wait }
import ../testing/fixtures { short_opening }
import ../testing/playing { click_all, open_for_two }
import ../testing/reading { fit_lines, lines, offered, picked, prompt, strands }

with test_tabs

test "a sewn fit can be followed at once, and can't be sewn again" {
  tab = open_for_two()
  click_all(tab, ["Arm 2", "Alter a fit", "Stars"])
  expect prompt(tab).ends_with("Now pick an arm.")
  tab.click("Arm 2")
  expect prompt(tab).ends_with("Sew a new fit between arm 2 and Stars?")
  expect lines(tab, ".alterations", selector: ".proposed .stitches") == "2j"
  expect fit_lines(tab, selector: ".next") == "2c 2e"
  tab.click("Sew it")
  expect lines(tab, ".alterations", selector: ".sew .stitches") == "2j"
  expect offered(tab) == ["Zigzag", "Hearts", "Stars"] and tab.is_disabled("Alter a fit")
  tab.click("Stars")
  expect tab.is_enabled("Alter a fit")
  tab.click("Arm 6")
  expect tab.is_disabled("Alter a fit")
}

test "a snipped fit can't be followed, until the other tailor sews it back" {
  tab = open_for_two()
  click_all(tab, ["Alter a fit", "Arm 2", "Hearts", "Snip it", "Arm 2", "Hearts"])
  expect prompt(tab).ends_with("Hearts doesn't fit arm 2.") and not fit_lines(tab).contains("2e")
  expect lines(tab, ".alterations", selector: ".snip .stitches") == "2e"
  click_all(tab, ["Alter a fit", "Arm 2", "Hearts", "Sew it"])
  expect lines(tab, ".alterations", selector: ".snip .stitches") == ""
  expect offered(tab) == ["Zigzag", "Hearts"]
}

test "an alteration that's abandoned costs nothing" {
  tab = open_for_two()
  before = fit_lines(tab)
  click_all(tab, ["Alter a fit", "Arm 2", "Hearts", "Cancel", "Alter a fit", "Arm 3", "Arm 3"])
  expect prompt(tab).contains("Pick an arm and a sleeve")
  click_all(tab, ["Arm 3", "Lace"])
  tab.press("escape")
  expect fit_lines(tab) == before and tab.is_enabled("Alter a fit")
}

test "an alteration can't touch what's passed, or take its tailor's last fit" {
  tab = open_for_two()
  click_all(tab, ["Arm 2", "Hearts", "Arm 4", "Alter a fit", "Hearts"])
  expect prompt(tab).ends_with("The yarn has passed Hearts, so it can't be altered.")
  click_all(tab, ["Arm 4", "Cable"])
  expect prompt(tab).ends_with("That's your only fit, and you still have to take a step.")
}

test "a tailor who's stuck has to sew from the end of the yarn" {
  tab = open_for_two()
  click_all(tab, short_opening)
  tab.press("escape")
  expect prompt(tab).ends_with("Spots has no fit left, but you can sew one. Pick an arm.")
  expect offered(tab) == ["2", "3", "4", "5", "6", "7", "8"]
  tab.click("Lace")
  expect prompt(tab).contains("Your new fit has to start where the yarn ends.")
  click_all(tab, ["Arm 3", "Arm 5", "Sew it"])
  expect offered(tab) == ["5"]
}

test "a tailor who's stuck can cancel the end that they picked, but not the sewing" {
  tab = open_for_two()
  click_all(tab, short_opening)
  expect tab.texts(css(".tools button")) == ["Hint", "Unpick", "Pin ribbons"]
  tab.click("Arm 3")
  expect tab.texts(css(".tools button")) == ["Cancel", "Sew it", "Pin ribbons"]
  tab.click("Cancel")
  expect picked(tab) == ["Spots"]
  expect prompt(tab).ends_with(": Spots has no fit left, but you can sew one. Pick an arm.")
}

test "Unpick takes back the player's step along with the answer to it" {
  tab = open_tab("/")
  expect tab.is_disabled("Unpick")
  tab.click("Arm 2")
  wait(each(500ms, 1s))
  tab.click("Unpick")
  wait(3s)
  expect prompt(tab) == "Your turn: Choose any arm to begin the yarn." and strands(tab) == ""
  expect tab.is_disabled("Unpick")
}

test "Unpick gives an alteration back" {
  tab = open_for_two()
  click_all(tab, ["Arm 2", "Alter a fit", "Arm 2", "Hearts", "Snip it", "Unpick"])
  expect offered(tab) == ["Zigzag", "Hearts"] and tab.is_enabled("Alter a fit")
}

test "a hint lasts until the position changes, and admits when there's no win" {
  tab = open_tab("/")
  tab.click("Hint")
  expect prompt(tab) == "Your turn: The octopus whispers: choose arm 2."
  tab.click("Arm 1")
  wait(1s)
  expect not prompt(tab).contains("octopus")
  tab.click("Hint")
  expect prompt(tab).contains("The octopus sees no sure win from here.")
}

test "a hint only suggests Unpick to a tailor who has had a win to go back to" {
  tab = open_for_two()
  click_all(tab, short_opening + ["Hint"])
  expect prompt(tab).ends_with("no sure win from here. Unpick, or hope for a slip.")
  click_all(tab, ["Patterns", "Sunday Best", "Start a new match", "Hint"])
  expect tab.is_disabled("Unpick")
  expect prompt(tab).ends_with("no sure win from here. Play on, and hope for a slip.")
  click_all(tab, ["Patterns", "First Fitting", "Arm 2", "Hint"])
  expect prompt(tab).ends_with("no sure win from here. Play on, and hope for a slip.")
}

test "a hint to step, asked for partway through an alteration, leads to that step" {
  tab = open_for_two()
  click_all(tab, ["Alter a fit", "Lace", "Hint"])
  expect prompt(tab).ends_with("The octopus whispers: choose arm 2.")
  tab.click("Arm 2")
  expect prompt(tab) == "The sleeve tailor's turn: Choose a sleeve that fits arm 2."
}

test "a hint to step makes way for the instructions, if the player alters instead" {
  tab = open_tab("/")
  click_all(tab, ["Hint", "Alter a fit", "Arm 2"])
  expect prompt(tab) == "Your alteration: Now pick a sleeve."
  tab.click("Cancel")
  expect prompt(tab) == "Your turn: The octopus whispers: choose arm 2."
}

test "a hint to alter stays just while its own ends are picked" {
  tab = open_for_two()
  click_all(tab, ["Patterns", "Jumble Sale", "Arm 1", "Hearts", "Arm 7", "Lace", "Arm 4"])
  click_all(tab, ["Alter a fit", "Arm 4", "Stars", "Sew it", "Stars", "Hint", "Alter a fit"])
  (right, wrong) = each(("Arm 6", "Arm 5"), ("Tartan", "Waves"))
  tab.click(wrong)
  expect prompt(tab).contains("Now pick a")
  tab.click(right)
  expect prompt(tab).ends_with("whispers: snip arm 6 from Tartan, then choose arm 6.")
}

test "a double click on Sew it doesn't press the button that takes its place" {
  tab = open_for_two()
  click_all(tab, ["Arm 2", "Alter a fit", "Arm 2", "Stars"])
  where_it_was = tab.bounding_box("Sew it")
  tab.double_click("Sew it")
  expect tab.bounding_box("Unpick").overlaps(where_it_was)
  expect prompt(tab) == "The sleeve tailor's turn: Choose a sleeve that fits arm 2."
  expect offered(tab) == ["Zigzag", "Hearts", "Stars"]
}
