// Helpers that play on the page, and read its drawing back.
import test_tabs { BrowserTab, css, open_tab, wait }

// The first pattern, with nobody but the test to take turns.
pub fn open_for_two() -> BrowserTab {
  tab = open_tab("/")
  tab.click("A friend")
  tab
}

pub fn click_all(tab: BrowserTab, labels: [Str]) {
  for label in labels { tab.click(label) }
}

// Asks for a hint, and does just what its words say.
pub fn take_hint(tab: BrowserTab) {
  tab.click("Hint")
  advice = prompt(tab).cut_text("whispers: ").1 else panic("there's no win to hint at")
  for order in advice.replace(".", "").replace("arm ", "Arm ").split_text(", then ") {
    if order.strip_prefix("choose ") is some(spot) {
      tab.click(spot)
      continue
    }

    if tab.is_visible("Alter a fit") { tab.click("Alter a fit") }
    for end in (order.cut(' ').1 else "").replace(" from ", " to ").split_text(" to ") {
      if tab.attribute(end, "aria-pressed") != "true" { tab.click(end) }
    }

    tab.click(if order.starts_with("sew") { "Sew it" } else { "Snip it" })
  }
}

// Takes every hint until the match is over.
pub fn play_by_hints(tab: BrowserTab) {
  while not tab.is_visible("Rematch") {
    if tab.is_enabled("Hint") { take_hint(tab) } else { wait(1s) }
  }
}

// The heading of the prompt, and its sentence.
pub fn prompt(tab: BrowserTab) -> Text { tab.texts(css(".prompt h2, .prompt p")).join(": ") }

pub fn offered(tab: BrowserTab) -> List<Text> { tab.texts(css(".peg.offered .tag")) }

// The lines in a group that match a selector, read from their coordinates. "2c" is one between the
// second arm and the third sleeve of ten.
pub fn lines(tab: BrowserTab, group: Str, selector: Str = "") -> Text {
  var found = List<Text>()
  for child in 1..=tab.count(css("{group} > *")) {
    line = css("{group} > :nth-child({child}){selector}")
    if tab.count(line) == 0 { continue }
    numbers = (tab.attribute(line, "d") else "").words()
      .list()
      .filter_map(word => word.to_float()?.to_int())
    ends = [(numbers[1], numbers[0]), (numbers[7], numbers[6])].sorted()
    [(290, arm_x), (545, sleeve_x)] = ends else continue
    expect (arm_x - 80) % 120 == 0 and (sleeve_x - 50) % 100 == 0
    found.push("{(arm_x - 80) / 120 + 1}{Char("abcdefghij"[(sleeve_x - 50) / 100])}")
  }

  found.sorted().join(" ")
}

pub fn fit_lines(tab: BrowserTab, selector: Str = "") -> Text {
  lines(tab, ".fits", selector: selector)
}

pub fn strands(tab: BrowserTab) -> Text { lines(tab, ".yarn", selector: " .core") }
