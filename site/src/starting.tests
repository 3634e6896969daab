import test_tabs { BrowserTab, css, open_tab, wait }
import ./testing/playing { click_all, open_for_two, pin }
import ./testing/reading { has_focus, offered, pinned, prompt, strands }

with test_tabs

fn is_asking(tab: BrowserTab) -> Bool {
  tab.texts(css("dialog button")) == ["Keep playing", "Start a new match"]
}

test "a match that's under way is only given up when the player says so" {
  tab = open_for_two()
  click_all(tab, ["Arm 2", "Hearts", "Arm 4", "A friend"])
  expect is_asking(tab)
  tab.click("Keep playing")
  expect strands(tab) == "2e 4e" and offered(tab) == ["Cable"]
  click_all(tab, ["Patterns", "Rock Pool"])
  expect is_asking(tab)
  tab.press("escape")
  expect has_focus(tab, ".prompt .tools")
  for _ in 0..2 {
    expect strands(tab) == "2e 4e" and offered(tab) == ["Cable"] and tab.count(css("dialog")) == 0
    tab.reload()
  }

  click_all(tab, ["Sepia", "Start a new match"])
  expect tab.is_visible("First Fitting") and tab.texts(css(".tailor strong")) == ["You", "Sepia"]
  expect prompt(tab) == "Your turn: Choose any arm to begin the yarn."
}

test "every choice of a new match asks first, and declining changes nothing" {
  set_time_limit(120s)
  tab = open_for_two()
  click_all(tab, ["Alter a fit", "Arm 2", "Lace", "Sew it", "Arm 2", "Alter a fit", "Stars"])
  before = (tab.screen(), tab.stored(:local, "match"), tab.stored(:local, "tin"))
  by_escape = each(true, false)
  in_book = Pattern.all.map(chosen => Text(chosen.title)) + ["A random one from the rag bag"]
  for choice in Rival.all.map(other => Text(other.title)) + in_book {
    if in_book.has(choice) { tab.click("Patterns") }
    tab.click(choice)
    expect is_asking(tab)
    if by_escape { tab.press("escape") } else { tab.click("Keep playing") }
    expect (tab.screen(), tab.stored(:local, "match"), tab.stored(:local, "tin")) == before
  }
}

test "an alteration alone puts a match under way, until it's unpicked" {
  tab = open_tab("/")
  click_all(tab, ["Alter a fit", "Arm 2", "Lace", "Sew it", "Purl"])
  expect is_asking(tab)
  click_all(tab, ["Keep playing", "Unpick", "Hint", "Alter a fit", "Arm 2", "Purl"])
  expect not is_asking(tab) and tab.texts(css(".tailor strong")) == ["You", "Purl"]
}

test "a match in which only the rival has moved is given up without a question" {
  tab = open_tab("/")
  click_all(tab, ["Purl", "Patterns", "Sunday Best"])
  wait(1s)
  expect tab.count(css(".peg.visited")) == 1
  tab.click("Hem")
  expect not is_asking(tab) and tab.texts(css(".tailor strong")) == ["Hem", "You"]
  expect tab.count(css(".peg.visited")) == 0
}

test "the question still stands when the rival moves behind it" {
  tab = open_tab("/")
  click_all(tab, ["Arm 2", "Patterns", "Rock Pool"])
  wait(5s)
  (answer, title, length) =
    each(("Keep playing", "First Fitting", 2), ("Start a new match", "Rock Pool", 0))
  tab.click(answer)
  expect tab.is_visible(title) and tab.count(css(".peg.visited")) == length
}

test "a ribbon alone puts a match under way, and a new match has none" {
  tab = open_for_two()
  pin(tab, "1a")
  if each(true, false) { tab.click("Done") }
  tab.click("Purl")
  expect is_asking(tab)
  tab.click("Keep playing")
  expect pinned(tab) == "1a"
  click_all(tab, ["Purl", "Start a new match"])
  expect pinned(tab) == "" and prompt(tab) == "Your turn: Choose any arm to begin the yarn."
  pin(tab, "1a 1a")
  tab.click("Hem")
  expect not is_asking(tab) and tab.texts(css(".tailor strong")) == ["You", "Hem"]
}
