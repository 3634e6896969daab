// Helpers that read the page back. None of them presses anything.
import test_tabs { BrowserTab, css }
import ../knits { title_of }
import ../rules/fits { Fit, Spot, every_spot }
import ../rules/game { Cardigan, Game }
import ../scene/curves { Curve, Point, point }
import ../scene/layout { Layout }

// The heading of the prompt, and its sentence.
pub fn prompt(tab: BrowserTab) -> Text { tab.texts(css(".prompt h2, .prompt p")).join(": ") }

// Whether the focus is on this element, or on a control inside it that can still be used.
pub fn has_focus(tab: BrowserTab, selector: Str) -> Bool {
  tab.count(css(":is({selector}):focus, :is({selector}) :focus:not(:disabled)")) == 1
}

// What's written on a spot's button.
pub fn tag_of(spot: Spot) -> Text { title_of(spot).replace("Arm ", "") }

pub fn offered(tab: BrowserTab) -> List<Text> { tab.texts(css(".peg.offered .tag")) }
pub fn picked(tab: BrowserTab) -> List<Text> { tab.texts(css(".peg[aria-pressed=true]")) }

// How far across the board each arm's tip and each sleeve's cuff should be, from 0 to 1.
pub fn across(spot: Spot, sleeve_count: Int) -> F64 {
  match spot {
    :arm(arm) => 0.08 + 0.12 * F64(arm)
    :sleeve(sleeve) => 0.05 + 0.9 * F64(sleeve) / F64(sleeve_count - 1)
  }
}

// The lines in a group that match a selector, read from their coordinates. Each has to run from an
// arm's tip to a sleeve's cuff.
pub fn drawn(tab: BrowserTab, group: Str, selector: Str = "") -> List<Fit> {
  width = numbers_in(tab, css(".board > svg"), "viewBox")[2]
  sleeve_count = tab.count(css(".sleeve"))
  xs = every_spot[..8 + sleeve_count].map(spot => (width * across(spot, sleeve_count)).to_fixed(1))
  var found = List<Fit>()
  for child in 1..=tab.count(css("{group} > *")) {
    line = css("{group} > :nth-child({child}){selector}")
    if selector != "" and tab.count(line) == 0 { continue }
    numbers = numbers_in(tab, line, "d").map(number => number.to_fixed(1))
    ends = [(numbers[1], numbers[0]), (numbers[7], numbers[6])].sorted()
    [("290.0", arm_x), ("545.0", sleeve_x)] = ends else panic("a line stops short")
    found.push(Fit {
      arm: xs[..8].find(arm_x) else panic("no arm is at {arm_x}"),
      sleeve: xs[8..].find(sleeve_x) else panic("no sleeve is at {sleeve_x}"),
    })
  }

  found
}

// The marks of a "mistake" or of its "remedy", read from their coordinates. A line is told by
// its fit, an alteration's label by its word, and a step's flag by its spot.
pub fn slip_marks(tab: BrowserTab, kind: Str) -> List<Text> {
  var found = List<Text>()
  for child in 1..=tab.count(css(".marks > *")) {
    mark = ".marks > .{kind}:nth-child({child})"
    if tab.count(css(mark)) == 0 { continue }
    if tab.count(css("{mark}.trace")) == 1 {
      path = numbers_in(tab, css(mark), "d")
      ends = (spot_near(tab, path[..2]), spot_near(tab, path[path.size - 2..]))
      found.push(spelled([Fit.between(ends.0, ends.1) else panic("a trace stops short")]))
    } else if tab.count(css("{mark}.flag")) == 1 {
      found.push(title_of(spot_near(tab, numbers_in(tab, css(mark), "transform"))))
    } else {
      found.append(tab.texts(css(mark)))
    }
  }

  found
}

fn spot_near(tab: BrowserTab, place: [F64]) -> Spot {
  width = numbers_in(tab, css(".board > svg"), "viewBox")[2]
  sleeve_count = tab.count(css(".sleeve"))
  every_spot[..8 + sleeve_count].first_where(spot => {
    y = if spot is :arm(_) { 290.0 } else { 545.0 }
    (place[0] - width * across(spot, sleeve_count)).abs() < 20.0 and (place[1] - y).abs() < 40.0
  }) else panic("no spot is near {place[0]}, {place[1]}")
}

fn numbers_in(tab: BrowserTab, target: Str, attribute: Str) -> List<F64> {
  text = tab.attribute(target, attribute) else panic("it has no {attribute}")
  text.replace("(", " ").replace(")", " ").words().list().filter_map(word => word.to_float())
}

// "2c" is the fit between the second arm and the third sleeve.
pub fn spelled(fits: [Fit]) -> Text {
  fits.map(fit => "{fit.arm + 1}{Char("abcdefghijkl"[fit.sleeve])}").sorted().join(" ")
}

pub fn lines(tab: BrowserTab, group: Str, selector: Str = "") -> Text {
  spelled(drawn(tab, group, selector: selector))
}

pub fn fit_lines(tab: BrowserTab, selector: Str = "") -> Text {
  lines(tab, ".fits", selector: selector)
}

// The game that's on the board, if nobody has moved yet.
pub fn fresh_game(tab: BrowserTab) -> Game {
  Game(Cardigan { sleeve_count: tab.count(css(".sleeve")), fits: drawn(tab, ".fits") })
}

// This leaves out the first strand, which comes from the ball.
pub fn strands(tab: BrowserTab) -> Text {
  lines(tab, ".yarn", selector: ":not(:first-child) .core")
}

pub fn gold(tab: BrowserTab) -> Text { lines(tab, ".gold") }

// The ribbons that the player has pinned.
pub fn pinned(tab: BrowserTab) -> Text { lines(tab, ".pinned", selector: " .satin") }

pub fn lies_on(line: Curve, place: Point) -> Bool {
  any step in 0..=1000 {
    on_line = line.at(F64(step) / 1000.0)
    (on_line.x - place.x).abs() < 1.0 and (on_line.y - place.y).abs() < 1.0
  }
}

// The ribbons that have bows, of those that are drawn. Each bow has to lie on just one of them.
pub fn bowed(tab: BrowserTab) -> Text {
  ribbons = drawn(tab, ".gold") + drawn(tab, ".pinned", selector: " .satin")
  is_narrow = tab.count(css(".board.upright")) == 1
  layout = Layout { is_narrow, sleeve_count: tab.count(css(".sleeve")) }
  var found = List<Fit>()
  for child in 1..=tab.count(css(".bows > *")) {
    knot = numbers_in(tab, css(".bows > :nth-child({child})"), "transform")
    under = ribbons.filter(ribbon => lies_on(layout.fit(ribbon), point(knot[0], knot[1])))
    expect under.size == 1
    found.append(under)
  }

  spelled(found)
}

// The arms and sleeves whose ribbon a screen reader is told is the player's.
pub fn told_as_yours(tab: BrowserTab) -> List<Text> {
  tab.texts(css(".peg[aria-description*=yours] .tag"))
}

// As the browser lays them out, there are this many bows, and no two touch.
pub fn expect_separate_bows(tab: BrowserTab, count: Int) {
  boxes = tab.bounding_boxes(css(".bows > *"))
  expect boxes.size == count
  for at, box in boxes { expect boxes[..at].all(earlier => not earlier.overlaps(box)) }
}

// The arms and sleeves that are marked as a crowd, read from their marks' coordinates.
pub fn crowded(tab: BrowserTab) -> Text {
  marks = List.filled_by(tab.count(css(".crowd > *")), at => ".crowd > :nth-child({at + 1})")
  marks
    .map(mark => {
      // A mark stands a little above its spot.
      place = numbers_in(tab, css(mark), "transform")
      title_of(spot_near(tab, [place[0], place[1] + 20.0]))
    })
    .join(", ")
}

// The paragraphs of the lesson's open page, apart from the reason for the pairing's size.
pub fn commentary(tab: BrowserTab) -> List<Text> { tab.texts(css(".lesson p:not(.reason)")) }

pub fn moral_told(tab: BrowserTab) -> Text { commentary(tab)[0] }
pub fn reason_told(tab: BrowserTab) -> Text { tab.texts(css(".lesson .reason")).join("") }
pub fn credit_told(tab: BrowserTab) -> Text { tab.texts(css(".lesson .credit")).join("") }
pub fn remedy_told(tab: BrowserTab) -> Text { tab.texts(css(".deed > .remedy")).join("") }

// Just these spots have buttons of this class.
pub fn expect_marked(tab: BrowserTab, mark: Str, spots: [Spot]) {
  tags = spots.sorted_by(spot => spot.index()).map(tag_of)
  expect tab.texts(css(".peg.{mark} .tag")) == tags
}

// The board has this position's fits and yarn.
pub fn expect_position(tab: BrowserTab, game: Game) {
  var followed = List<Fit>()
  for at in 1..game.yarn.size {
    followed.push(Fit.between(game.yarn[at - 1], game.yarn[at]) else panic("the sides alternate"))
  }

  expect fit_lines(tab) == spelled(game.fits) and strands(tab) == spelled(followed)
  expect_marked(tab, "visited", game.yarn)
}
