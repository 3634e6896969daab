import test_tabs { BrowserTab, css, open_tab, wait }
import ../testing/fixtures { short_opening, the_six }
import ../testing/playing { click_all, open_for_two, pin }
import ../testing/reading {
  crowded, fit_lines, has_focus, lines, offered, picked, pinned, prompt, strands,
}

with test_tabs

fn press_all(tab: BrowserTab, labels: [Str]) {
  for label in labels {
    tab.press_in(label, "enter")
    expect has_focus(tab, ".peg, .prompt .tools")
  }
}

fn count(tab: BrowserTab) -> Text { tab.texts(css(".count")).join("") }

test "ribbons are pinned, replaced, refused and unpinned by keyboard, and the match stands still" {
  tab = open_for_two()
  fits = fit_lines(tab)
  press_all(tab, ["Pin ribbons", "Arm 2", "Zigzag", "Hearts", "Arm 4"])
  expect pinned(tab) == "2c 4e" and count(tab).starts_with("2 ribbons pinned")
  press_all(tab, ["Arm 2", "Hearts"])
  expect pinned(tab) == "2e" and count(tab).starts_with("1 ribbon pinned")
  press_all(tab, ["Arm 2", "Lace"])
  expect prompt(tab) == "Pinning ribbons: Arm 2 doesn't fit Lace, so they can't be pinned."
  press_all(tab, ["Arm 2", "Hearts"])
  expect pinned(tab) == "" and count(tab) == "0 ribbons pinned"
  press_all(tab, ["Done"])
  expect prompt(tab) == "The arm tailor's turn: Choose any arm to begin the yarn."
  expect fit_lines(tab) == fits and tab.is_enabled("Alter a fit") and tab.is_disabled("Unpick")
}

test "a ribbon's first end offers its fits, and can be changed or let go" {
  tab = open_for_two()
  click_all(tab, ["Pin ribbons", "Arm 3", "Arm 2"])
  expect prompt(tab).ends_with("Now pick a sleeve that fits arm 2.")
  expect offered(tab) == ["Zigzag", "Hearts"] and picked(tab) == ["2"]
  click_all(tab, ["Arm 2", "Hearts"])
  expect offered(tab) == ["2", "4", "5"] and pinned(tab) == ""
}

test "a pair that touches what the yarn has passed is refused, but its end can be pinned" {
  tab = open_for_two()
  click_all(tab, ["Arm 2", "Hearts", "Arm 4", "Pin ribbons"])
  (first, second, passed) =
    each(("Arm 2", "Zigzag", "arm 2"), ("Zigzag", "Arm 2", "arm 2"), ("Arm 5", "Hearts", "Hearts"))
  click_all(tab, [first, second])
  expect prompt(tab).ends_with("The yarn has passed {passed}, so it can't be pinned.")
  click_all(tab, ["Arm 4", "Cable"])
  expect pinned(tab) == "4f" and strands(tab) == "2e 4e"
}

test "ribbons stay on show in play, a screen reader is told their ends, and Clear unpins them" {
  tab = open_for_two()
  pin(tab, "4e 2c")
  tab.press("escape")
  expect prompt(tab).starts_with("The arm tailor's turn") and pinned(tab) == "2c 4e"
  expect tab.count(css(".bows > *")) == 2
  expect count(tab) == "2 ribbons pinned (arm 2 to Zigzag, arm 4 to Hearts)"
  expect tab.attribute("Arm 4", "aria-description") == "Pinned to Hearts. Fits Hearts, Cable"
  expect tab.attribute("Hearts", "aria-description") == "Pinned to arm 4. Fits arm 2, arm 4, arm 5"
  press_all(tab, ["Pin ribbons", "Arm 3", "Clear"])
  expect pinned(tab) == "" and picked(tab) == []
}

test "pinning drops a half-chosen alteration, and puts a hint's words away until it ends" {
  tab = open_for_two()
  click_all(tab, ["Hint", "Alter a fit", "Arm 2", "Lace", "Pin ribbons"])
  expect tab.count(css(".proposed, .peg[aria-pressed=true]")) == 0
  click_all(tab, ["Arm 2", "Hearts"])
  expect prompt(tab).starts_with("Pinning ribbons: Pick an arm and a sleeve")
  tab.click("Done")
  expect prompt(tab) == "The arm tailor's turn: The octopus whispers: choose arm 2."
}

test "a tailor who's stuck can pin, and is then asked for the sewing again" {
  tab = open_for_two()
  pin(tab, the_six)
  click_all(tab, ["Done"] + short_opening + ["Pin ribbons"])
  expect pinned(tab) == "3c 4e 5h 6i 8f"
  click_all(tab, ["Arm 6", "Waves", "Done"])
  expect pinned(tab) == "3c 4e 5h 6g 8f"
  expect prompt(tab).ends_with("Spots has no fit left, but you can sew one. Pick an arm.")
}

test "nothing can be pinned in a rival's turn" {
  tab = open_tab("/")
  tab.click("Arm 2")
  expect tab.is_disabled("Pin ribbons")
  wait(1s)
  expect tab.is_enabled("Pin ribbons")
}

fn verdict(tab: BrowserTab) -> Text { tab.texts(css(".verdict")).join("") }

fn check(tab: BrowserTab) -> Text {
  if tab.is_visible("Pin ribbons") { tab.click("Pin ribbons") }
  tab.click("Check")
  verdict(tab)
}

const more = "More could be paired, along this chain:"

test "Check draws a shortest chain, and swapping along it dresses every arm, on a phone too" {
  set_time_limit(120s)
  tab = open_for_two()
  tab.resize(360, 740)
  click_all(tab, ["Patterns", "Sunday Best"])
  pin(tab, "1c 2a 3d 4e 5g 6f 8i")
  expect not tab.overflows_horizontally(css("html"))
  expect check(tab) == "{more} arm 7, Cable, arm 6, Argyle, arm 3, Spots."
  expect lines(tab, ".chain", selector: ".link") == "3b 6d 7f"
  expect lines(tab, ".chain", selector: ".back") == "3d 6f"
  expect not tab.overflows_horizontally(css("html"))
  press_all(tab, ["Swap along it"])
  expect pinned(tab) == "1c 2a 3b 4e 5g 6d 7f 8i" and tab.count(css(".verdict, .chain")) == 0
  expect not tab.overflows_horizontally(css("html"))
  expect check(tab) == "No pairing is larger: every arm that's left has a ribbon."
  expect crowded(tab) == "" and not tab.is_visible("Swap along it")
  expect not tab.overflows_horizontally(css("html"))
}

test "Check names and marks the crowd, among what the yarn has left" {
  set_time_limit(120s)
  tab = open_for_two()
  pin(tab, the_six)
  expect check(tab)
    == "No pairing is larger: arms 2, 3, 4, 5, 7 and 8 fit only Zigzag, Hearts, Cable and Tartan, so two must go without."
  expect crowded(tab) == "Arm 2, Arm 3, Arm 4, Arm 5, Arm 7, Arm 8, Zigzag, Hearts, Cable, Tartan"
  click_all(tab, ["Done", "Arm 2", "Hearts"])
  expect pinned(tab) == the_six
  expect check(tab).ends_with(
    ": arms 3, 4, 5, 7 and 8 fit only Zigzag, Hearts, Cable and Tartan, so one must go without."
  )
  click_all(tab, ["Arm 2", "Zigzag"])
  expect prompt(tab).contains("The yarn has passed arm 2") and pinned(tab) == the_six
  click_all(tab, ["Done", "Arm 4"])
  expect pinned(tab) == "1a 3c 5h 6i 8f"
  expect check(tab)
    .ends_with(": arms 3, 4, 5, 7 and 8 fit only Zigzag, Cable and Tartan, so two must go without.")
  expect crowded(tab) == "Arm 3, Arm 4, Arm 5, Arm 7, Arm 8, Zigzag, Cable, Tartan"
}

test "a snip takes its ribbon off, Unpick brings it back, and a sewn fit makes room for more" {
  set_time_limit(120s)
  tab = open_for_two()
  pin(tab, the_six)
  click_all(tab, ["Done", "Arm 2", "Alter a fit", "Arm 6", "Lace", "Snip it"])
  expect pinned(tab) == "1a 3c 4e 5h 8f" and check(tab) == "{more} arm 6, Waves."
  tab.click("Swap along it")
  tab.reload()
  expect pinned(tab) == "1a 3c 4e 5h 6g 8f"
  tab.click("Unpick")
  expect fit_lines(tab).contains("6i") and pinned(tab) == the_six
  click_all(tab, ["Alter a fit", "Arm 2", "Lace", "Sew it"])
  expect pinned(tab) == the_six and check(tab) == "{more} arm 2, Lace, arm 6, Waves."
  tab.click("Swap along it")
  expect pinned(tab) == "1a 2i 3c 4e 5h 6g 8f"
}

test "the verdict outlasts a pick and a refusal, but not a change or the end of pinning" {
  tab = open_for_two()
  pin(tab, "1a")
  expect tab.has_text(css(".prompt"), "Check counts as help")
  given = check(tab)
  click_all(tab, ["Arm 2", "Lace", "Arm 3"])
  expect verdict(tab) == given and tab.count(css(".chain")) == 1
  way: List<Text> = each(
    ["Zigzag"],
    ["Arm 1", "Stripes"],
    ["Clear"],
    ["Done", "Pin ribbons"],
    ["Purl", "Start a new match"],
  )
  click_all(tab, way)
  expect tab.count(css(".verdict, .chain")) == 0 and not tab.is_visible("Swap along it")
}

test "Check lets a picked end go, and its verdict stays when another is picked" {
  tab = open_for_two()
  pin(tab, "2c")
  click_all(tab, ["Arm 3", "Check"])
  given = "{more} arm 1, Stripes."
  expect picked(tab) == []
  expect prompt(tab)
    == "Pinning ribbons: Pick an arm and a sleeve, to pin a ribbon along their fit or take one off.: {given}"
  tab.click("Cable")
  expect prompt(tab) == "Pinning ribbons: Now pick an arm that fits Cable.: {given}"
  expect pinned(tab) == "2c"
}

test "a hint comes back after a refusal, and after checking and swapping" {
  tab = open_for_two()
  whisper = "The arm tailor's turn: The octopus whispers: choose arm 2."
  click_all(tab, ["Hint", "Lace"])
  expect prompt(tab) == "The arm tailor's turn: The yarn has to begin at an arm."
  tab.press("escape")
  expect prompt(tab) == whisper
  click_all(tab, ["Pin ribbons", "Check", "Swap along it", "Done"])
  expect pinned(tab) == "1a" and prompt(tab) == whisper
}

test "a first end that the yarn has passed is told of at once, and offers nothing until it's let go" {
  tab = open_for_two()
  click_all(tab, ["Arm 2", "Hearts", "Pin ribbons", "Arm 2"])
  expect prompt(tab) == "Pinning ribbons: The yarn has passed arm 2, so it can't be pinned."
  expect picked(tab) == ["2"] and offered(tab) == []
  tab.click("Arm 2")
  expect picked(tab) == [] and offered(tab) == tab.texts(css(".peg .tag")).filter(tag => tag != "2")
}
