// Helpers that play on the page, and read its drawing back.
import random { Rng }
import test_tabs { BrowserTab, css, open_tab, wait }
import ./knits { title_of }
import ./rules/fits { Fit, Spot, every_spot }
import ./rules/game { Game }
import ./rules/turns { altering_turns }
import ./scene/layout { Layout }

// The first pattern, with nobody but the test to take turns.
pub fn open_for_two() -> BrowserTab {
  tab = open_tab("/")
  tab.click("A friend")
  tab
}

pub fn click_all(tab: BrowserTab, labels: [Str]) {
  for label in labels { tab.click(label) }
}

pub fn take_hint(tab: BrowserTab) {
  tab.click("Hint")
  follow_hint(tab)
}

// Does just what the words of the hint say.
pub fn follow_hint(tab: BrowserTab) {
  advice = prompt(tab).cut_text("whispers: ").1 else panic("there's no win to hint at")
  for order in advice.replace(".", "").replace("arm ", "Arm ").split_text(", then ") {
    if order.strip_prefix("choose ") is some(spot) {
      tab.click(spot)
      continue
    }

    if tab.is_visible("Alter a fit") { tab.click("Alter a fit") }
    for end in (order.cut(' ').1 else "").replace(" from ", " to ").split_text(" to ") {
      if tab.attribute(end, "aria-pressed") != "true" { tab.click(end) }
    }

    tab.click(if order.starts_with("sew") { "Sew it" } else { "Snip it" })
  }
}

// Takes every hint until the match is over.
pub fn play_by_hints(tab: BrowserTab) {
  while not tab.is_visible("Rematch") {
    if tab.is_enabled("Hint") { take_hint(tab) } else { wait(1s) }
  }
}

// On the first pattern, these six arms share four sleeves.
const crowded_arms: List<Text> = ["2", "3", "4", "5", "7", "8"]

// Keeps to the crowded arms, and sews a way back to them if the rival leads the yarn off. It can
// reload after each move of either tailor.
pub fn win_unaided(tab: BrowserTab, reloads: Bool = false) {
  while not tab.is_visible("Rematch") {
    if tab.is_disabled("Hint") {
      wait(1s)
    } else if offered(tab).first_where(arm => crowded_arms.has(arm)) is some(arm) {
      tab.click("Arm {arm}")
      if tab.is_visible("Sew it") { tab.click("Sew it") }
    } else {
      unvisited = tab.texts(css(".peg:not(.visited) .tag")).filter(arm => crowded_arms.has(arm))
      click_all(tab, ["Alter a fit", css(".peg.tip"), "Arm {unvisited[0]}", "Sew it"])
    }

    if reloads { tab.reload() }
  }
}

// Makes one random move, both on the page and in `game`.
pub fn move_at_random(tab: BrowserTab, edit game: Game, edit rng: Rng) {
  wants_to_alter = game.steps().is_empty() or rng.chance(0.15)
  if wants_to_alter and rng.choice(altering_turns(game))?.alteration is some(fit) {
    make_alteration(tab, edit game, fit)
    return
  }

  make_step(tab, edit game, rng.choice(game.steps()) else panic("the match is over"))
}

pub fn make_alteration(tab: BrowserTab, edit game: Game, fit: Fit) {
  if tab.is_visible("Alter a fit") { tab.click("Alter a fit") }
  for end in [title_of(:arm(fit.arm)), title_of(:sleeve(fit.sleeve))] {
    if tab.attribute(end, "aria-pressed") != "true" { tab.click(end) }
  }

  tab.click(if game.fits.has(fit) { "Snip it" } else { "Sew it" })
  expect game.alter(fit)
}

pub fn make_step(tab: BrowserTab, edit game: Game, to: Spot) {
  tab.click(title_of(to))
  expect game.step(to)
}

// The heading of the prompt, and its sentence.
pub fn prompt(tab: BrowserTab) -> Text { tab.texts(css(".prompt h2, .prompt p")).join(": ") }

// Whether the focus is on this element, or on a control inside it that can still be used.
pub fn has_focus(tab: BrowserTab, selector: Str) -> Bool {
  tab.count(css(":is({selector}):focus, :is({selector}) :focus:not(:disabled)")) == 1
}

pub fn offered(tab: BrowserTab) -> List<Text> { tab.texts(css(".peg.offered .tag")) }

// How far across the board each arm's tip and each sleeve's cuff should be, from 0 to 1.
pub fn across(spot: Spot, sleeve_count: Int) -> F64 {
  match spot {
    :arm(arm) => 0.08 + 0.12 * F64(arm)
    :sleeve(sleeve) => 0.05 + 0.9 * F64(sleeve) / F64(sleeve_count - 1)
  }
}

// The lines in a group that match a selector, read from their coordinates. Each has to run from an
// arm's tip to a sleeve's cuff.
pub fn drawn(tab: BrowserTab, group: Str, selector: Str = "") -> List<Fit> {
  width = numbers_in(tab, css(".board > svg"), "viewBox")[2]
  sleeve_count = tab.count(css(".sleeve"))
  xs = every_spot[..8 + sleeve_count].map(spot => (width * across(spot, sleeve_count)).to_fixed(1))
  var found = List<Fit>()
  for child in 1..=tab.count(css("{group} > *")) {
    line = css("{group} > :nth-child({child}){selector}")
    if selector != "" and tab.count(line) == 0 { continue }
    numbers = numbers_in(tab, line, "d").map(number => number.to_fixed(1))
    ends = [(numbers[1], numbers[0]), (numbers[7], numbers[6])].sorted()
    [("290.0", arm_x), ("545.0", sleeve_x)] = ends else panic("a line stops short")
    found.push(Fit {
      arm: xs[..8].find(arm_x) else panic("no arm is at {arm_x}"),
      sleeve: xs[8..].find(sleeve_x) else panic("no sleeve is at {sleeve_x}"),
    })
  }

  found
}

// The marks of a "mistake" or of a "better" turn, read from their coordinates. A line is told by
// its fit, an alteration's label by its word, and a step's flag by its spot.
pub fn slip_marks(tab: BrowserTab, verdict: Str) -> List<Text> {
  var found = List<Text>()
  for child in 1..=tab.count(css(".marks > *")) {
    mark = ".marks > .{verdict}:nth-child({child})"
    if tab.count(css(mark)) == 0 { continue }
    if tab.count(css("{mark}.trace")) == 1 {
      path = numbers_in(tab, css(mark), "d")
      ends = (spot_near(tab, path[..2]), spot_near(tab, path[path.size - 2..]))
      found.push(spelled([Fit.between(ends.0, ends.1) else panic("a trace stops short")]))
    } else if tab.count(css("{mark}.flag")) == 1 {
      found.push(title_of(spot_near(tab, numbers_in(tab, css(mark), "transform"))))
    } else {
      found.append(tab.texts(css(mark)))
    }
  }

  found
}

fn spot_near(tab: BrowserTab, point: [F64]) -> Spot {
  width = numbers_in(tab, css(".board > svg"), "viewBox")[2]
  sleeve_count = tab.count(css(".sleeve"))
  every_spot[..8 + sleeve_count].first_where(spot => {
    y = if spot is :arm(_) { 290.0 } else { 545.0 }
    (point[0] - width * across(spot, sleeve_count)).abs() < 20.0 and (point[1] - y).abs() < 40.0
  }) else panic("no spot is near {point[0]}, {point[1]}")
}

fn numbers_in(tab: BrowserTab, target: Str, attribute: Str) -> List<F64> {
  text = tab.attribute(target, attribute) else panic("it has no {attribute}")
  text.replace("(", " ").replace(")", " ").words().list().filter_map(word => word.to_float())
}

// "2c" is the fit between the second arm and the third sleeve.
pub fn spelled(fits: [Fit]) -> Text {
  fits.map(fit => "{fit.arm + 1}{Char("abcdefghijkl"[fit.sleeve])}").sorted().join(" ")
}

pub fn lines(tab: BrowserTab, group: Str, selector: Str = "") -> Text {
  spelled(drawn(tab, group, selector: selector))
}

pub fn fit_lines(tab: BrowserTab, selector: Str = "") -> Text {
  lines(tab, ".fits", selector: selector)
}

// This leaves out the first strand, which comes from the ball.
pub fn strands(tab: BrowserTab) -> Text {
  lines(tab, ".yarn", selector: ":not(:first-child) .core")
}

// The ribbons that the player has pinned.
pub fn pinned(tab: BrowserTab) -> Text { lines(tab, ".pinned", selector: " .satin") }

// The ribbons that have bows, of those that are drawn. Each bow has to lie on just one of them.
pub fn bowed(tab: BrowserTab) -> Text {
  ribbons = drawn(tab, ".ribbons") + drawn(tab, ".pinned", selector: " .satin")
  is_narrow = tab.count(css(".board.upright")) == 1
  layout = Layout { is_narrow, sleeve_count: tab.count(css(".sleeve")) }
  var found = List<Fit>()
  for child in 1..=tab.count(css(".bows > *")) {
    knot = numbers_in(tab, css(".bows > :nth-child({child})"), "transform")
    under = ribbons.filter(ribbon => any step in 0..=1000 {
      on_line = layout.fit(ribbon).at(F64(step) / 1000.0)
      (on_line.x - knot[0]).abs() < 1.0 and (on_line.y - knot[1]).abs() < 1.0
    })

    expect under.size == 1
    found.append(under)
  }

  spelled(found)
}

// The arms and sleeves whose ribbon a screen reader is told is the player's.
pub fn told_as_own(tab: BrowserTab) -> List<Text> {
  tab.texts(css(".peg[aria-description*=yours] .tag"))
}

// As the browser lays them out, there are this many bows, and no two touch.
pub fn expect_separate_bows(tab: BrowserTab, count: Int) {
  boxes = tab.bounding_boxes(css(".bows > *"))
  expect boxes.size == count
  for at, box in boxes { expect boxes[..at].all(earlier => not earlier.overlaps(box)) }
}

// A largest pairing of the first pattern.
pub const the_six = "1a 3c 4e 5h 6i 8f"

// Another, whose last two ribbons cross close to their arms.
pub const the_crossed_six = "1d 2e 3f 5h 6j 7c"

// Starts pinning, and chooses each of these pairs, which are written as `spelled` writes them.
pub fn pin(tab: BrowserTab, pairs: Str) {
  tab.click("Pin ribbons")
  for pair in pairs.words() {
    click_all(tab, [title_of(:arm(pair[0] - '1')), title_of(:sleeve(pair[1] - 'a'))])
  }
}

// The arms and sleeves that are marked as a crowd, read from their marks' coordinates.
pub fn crowded(tab: BrowserTab) -> Text {
  marks = List.filled_by(tab.count(css(".crowd > *")), at => ".crowd > :nth-child({at + 1})")
  marks
    .map(mark => {
      // A mark stands a little above its spot.
      place = numbers_in(tab, css(mark), "transform")
      title_of(spot_near(tab, [place[0], place[1] + 20.0]))
    })
    .join(", ")
}
