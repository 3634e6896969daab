// The gold and its bows, with and without pinned ribbons.
import test_tabs { BrowserTab, css }
import ../testing/fixtures { short_ending, the_crossed_six, to_short_lesson }
import ../testing/playing { click_all, open_for_two, open_long_lesson, open_short_lesson, pin }
import ../testing/reading {
  bowed, credit_told, expect_separate_bows, gold, moral_told, pinned, strands, told_as_yours,
}

with test_tabs

test "the lesson opens on a largest pairing of the whole cardigan" {
  tab = open_long_lesson()

  // Six arms share four sleeves, so two of them go without.
  expect moral_told(tab).starts_with("At most 6 arms can wear a sleeve at once")
  expect gold(tab) == "1a 3f 4e 5h 6g 7c"
  expect tab.texts(css(".left-over .tag")) == ["2", "8", "Spots", "Argyle", "Lace", "Stars"]
  expect tab.count(css(".worn")) == 6 and strands(tab) == ""
  expect tab.attribute("Arm 4", "aria-description") == "Paired with Hearts"
}

test "a largest pairing that was pinned is the gold, and the page's words follow it" {
  set_time_limit(120s)
  tab = open_short_lesson(pinning: the_crossed_six)
  tab.resize(each(1280, 360), 800)
  for number in 1..=2 {
    tab.click("Position {number}")
    expect gold(tab) == the_crossed_six and bowed(tab) == the_crossed_six
    expect_separate_bows(tab, 6)
    expect credit_told(tab) == "You had pinned 6 of a possible 6. 6 of the gold ribbons are yours."
  }

  expect moral_told(tab).ends_with("so the ribbon to Argyle wins on these fits.")
  tab.click("Position 5")
  expect moral_told(tab).ends_with("so the ribbon to Stars wins on these fits.")
  tab.click("Position 6")
  expect gold(tab) == "2e 3f 5h 7c"
}

test "the lesson adds the rest, and the octopus wears them all" {
  tab = open_for_two()
  click_all(tab, ["Patterns", "Sunday Best"])
  pin(tab, "1b 2c 5e 8j")
  click_all(tab, ["Done", "Arm 8", "Tartan", "Arm 7", "Sew it", "Arm 7"])
  click_all(tab, ["Alter a fit", "Arm 7", "Lace", "Sew it", "Lace", "Reveal the hidden pairing"])
  expect gold(tab) == "1b 2c 3d 4a 5e 6g 7f 8j" and bowed(tab) == "1b 2c 5e 8j"
  expect tab.attribute("Arm 8", "aria-description") == "Paired with Stars. This ribbon is yours"
  expect tab.attribute("Arm 7", "aria-description") == "Paired with Cable"
  expect told_as_yours(tab) == ["1", "2", "5", "8", "Spots", "Zigzag", "Hearts", "Stars"]
  for arm, sleeve in [1, 2, 3, 0, 4, 6, 5, 9] {
    expect tab.attribute(css(".worn[data-arm='{arm}']"), "fill") == "url(#knit-{sleeve})"
  }
}

test "with nothing pinned, the gold is the lesson's own" {
  tab = open_short_lesson()
  tab.click("Position 2")
  expect gold(tab) == "1b 2c 3f 4e 5h 6g"
  for number in 1..=6 {
    tab.click("Position {number}")
    expect bowed(tab) == "" and told_as_yours(tab) == [] and not tab.screen().contains("yours")
  }
}

test "only the player's ribbons have bows, after a reload too, and playing on gives back just those" {
  tab = open_short_lesson(pinning: "6j 8h")
  for _ in 0..2 {
    expect tab.count(css(".gold path")) == 6 and bowed(tab) == "6j 8h"
    expect credit_told(tab) == "You had pinned 2 of a possible 6. 2 of the gold ribbons are yours."
    tab.click("Position 6")
    expect tab.count(css(".gold path")) == 4 and bowed(tab) == "8h"
    expect credit_told(tab) == "You had pinned 1 of a possible 4. 1 of the gold ribbons is yours."
    tab.reload()
    tab.click("Reveal the hidden pairing")
  }

  tab.click("Play on from here")
  expect pinned(tab) == "6j 8h" and bowed(tab) == "6j 8h" and gold(tab) == ""
}

fn read_pages(tab: BrowserTab) -> List<(Text, Text, Text)> {
  List.filled_by(6, at => {
    tab.click("Position {at + 1}")
    (gold(tab), bowed(tab), tab.screen())
  })
}

test "ribbons change only the page of the position where they stood" {
  tab = open_short_lesson()
  unpinned = read_pages(tab)
  click_all(tab, ["Rematch", "Arm 1"])
  pin(tab, "1d 8f")
  click_all(tab, ["Done", "Spots", "Pin ribbons", "Clear", "Done"])
  click_all(tab, short_ending + ["Reveal the hidden pairing"])
  for at, page in read_pages(tab) {
    if at != 1 { expect page == unpinned[at] }
  }

  tab.click("Position 2")
  expect tab.count(css(".gold path")) == 6 and bowed(tab) == "1d 8f"
}

test "a ribbon that would cost a pair gives way, and isn't counted" {
  tab = open_short_lesson(pinning: "1c")
  expect tab.count(css(".gold path")) == 6 and not gold(tab).contains("1c")
  expect bowed(tab) == "" and told_as_yours(tab) == []
  expect credit_told(tab) == "You had pinned 1 of a possible 6. 0 of the gold ribbons are yours."
}

test "a ribbon at a yarn's end that can be left over gives way, and the others stay" {
  tab = open_for_two()
  pin(tab, the_crossed_six)
  click_all(tab, ["Done", "Arm 2", "Zigzag"] + to_short_lesson)
  tab.click("Position 2")
  expect gold(tab) == "1d 3f 4e 5h 6j 7c" and bowed(tab) == "1d 3f 5h 6j 7c"
  expect credit_told(tab) == "You had pinned 6 of a possible 6. 5 of the gold ribbons are yours."
  expect moral_told(tab)
    .ends_with("Arm 2 is left over, so wherever the yarn goes, a ribbon has the answer.")
  tab.click("Play on from here")
  expect pinned(tab) == the_crossed_six
}
