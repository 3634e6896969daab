// What's on the screen, as Chromium lays it out.
import test_tabs { BrowserTab, css, open_blank_tab, wait }
import ./testing/fixtures { short_match, to_short_lesson }
import ./testing/reading { has_focus }

with test_tabs

data Phone { tab: BrowserTab, height: Int }

// The first pattern with a friend, after these taps.
fn open_phone(size: (Int, Int), taps: [Text]) -> Phone {
  tab = open_blank_tab()
  tab.add_touch_screen()
  tab.resize(size.0, size.1)
  tab.visit("/")
  phone = Phone { tab, height: size.1 }
  phone.tap("A friend")
  phone.tap_all(taps)
  phone
}

// A control that's off the screen is scrolled to first. The pause keeps two taps from counting as
// a double one.
fn Phone.tap(self, label: Str) {
  @tab.tap(label)
  wait(600ms)
}

fn Phone.tap_all(self, labels: [Text]) {
  for label in labels { @tap(label) }
}

fn Phone.scrolled(self) -> F64 { -@tab.bounding_box(css(".masthead")).y }

fn Phone.shows_all(self, selector: Str) -> Bool {
  @tab.bounding_boxes(css(selector)).all(box => box.y >= 0.0 and box.y + box.height <= F64(@height))
}

const lesson_parts = ".peg.arms, .gold path, .lesson header button"
const match_parts = ".prompt, .peg.arms, .fit"

test "the lesson opens with its arms, gold and arrows in sight, and stays put as its pages turn" {
  set_time_limit(120s)
  phone = open_phone(each((360, 640), (390, 664)), to_short_lesson)
  expect phone.tab.count(css(".gold path")) == 6 and phone.shows_all(lesson_parts)
  expect has_focus(phone.tab, ".lesson")
  before = phone.scrolled()
  for arrow in ["Later", "Earlier"] {
    for _ in 0..5 {
      phone.tap(arrow)
      expect phone.scrolled() == before
    }

    expect phone.tab.is_disabled(arrow) and has_focus(phone.tab, ".lesson")
  }
}

test "on a phone on its side, the lesson opens with its arrows in sight, and Later doesn't scroll" {
  set_time_limit(120s)
  phone = open_phone((844, 390), to_short_lesson)

  // They're scrolled to the foot of the screen, and a browser scrolls by whole pixels.
  for arrow in ["Earlier", "Later"] {
    box = phone.tab.bounding_box(arrow)
    expect box.y >= 0.0 and (box.y + box.height).round() <= 390.0
  }

  before = phone.scrolled()
  phone.tap("Later")
  expect phone.tab.attribute("Position 2", "aria-current") == "step" and phone.scrolled() == before
}

test "a match that's started from below the lesson opens with its prompt, arms and fits in sight" {
  set_time_limit(120s)
  phone = open_phone(each((360, 640), (390, 844)), to_short_lesson)
  button = each("Rematch", "Next cardigan", "Purl")
  phone.tap(button)
  expect phone.tab.is_visible("Choose any arm to begin the yarn.") and phone.shows_all(match_parts)
  expect if button == "Purl" {
    phone.tab.is_focused("Purl")
  } else {
    has_focus(phone.tab, ".prompt .tools")
  }
}

// From the smallest phone up, with the least height at each end of each layout's widths.
const sizes = [(360, 640), (412, 640), (540, 720), (699, 640), (700, 640), (999, 640), (1000, 640)]

fn Phone.scroll_to_end(self) { @tab.scroll_by(css(".rivals"), 0.0, 2000.0) }

test "at every size, the lesson and a new match open in sight, however they're reached" {
  set_time_limit(240s)
  phone = open_phone(sizes[each(0..sizes.size)], short_match)
  phone.tab.reload()
  phone.scroll_to_end()
  phone.tap("Reveal the hidden pairing")
  expect phone.shows_all(lesson_parts)
  ways: List<List<Text>> = [
    ["Rematch"],
    ["Arm 2", "Sepia", "Start a new match"],
    ["A friend"],
    ["Patterns", "The Kraken"],
    ["Arm 1", "Patterns", "First Fitting", "Start a new match"],
    short_match + ["Next cardigan"],
    ["Patterns", "A random one from the rag bag"],
  ]
  for way in ways {
    phone.scroll_to_end()
    phone.tap_all(way)
    expect (way, phone.shows_all(match_parts)) == (way, true)
  }

  expect phone.tab.count(css(".strand")) == 0
}

test "at every size, the page first loads with its match in sight" {
  set_time_limit(120s)
  (width, height) = sizes[each(0..sizes.size)]
  tab = open_blank_tab()
  tab.add_touch_screen()
  tab.resize(width, height)
  tab.visit("/")
  expect Phone { tab, height }.shows_all(match_parts)
}

test "no way of turning a page scrolls, wherever the reader has scrolled to" {
  set_time_limit(240s)
  phone = open_phone(each((360, 640), (390, 844), (1280, 640)), to_short_lesson)
  phone.tab.focus("Play on from here")
  if each(false, true) { phone.scroll_to_end() }
  before = phone.scrolled()
  for key in ["right", "left"] {
    for _ in 0..6 {
      phone.tab.press(key)
      expect phone.scrolled() == before and has_focus(phone.tab, ".lesson")
    }
  }

  // With the arrows at the top of the screen, as much as possible of the words is in sight.
  phone.tab.scroll_by(css(".lesson h2"), 0.0, phone.tab.bounding_box("Later").y - 1.0)
  reading_at = phone.scrolled()
  for control in ["Position 5", "Later", "Position 2", "Earlier", "Position 6", "Position 1"] {
    phone.tap(control)
    expect (control, phone.scrolled()) == (control, reading_at)
  }
}

test "the notice of a refused save is in sight, and covers nothing that the page opens on" {
  set_time_limit(120s)
  phone = open_phone((360, 640), ["A friend"])

  // Full storage refuses only what's longer than it has, as both of these matches are.
  phone.tab.set_storage_full(true)
  stops: List<(List<Text>, Str)> = [(to_short_lesson, lesson_parts), (["Sepia"], match_parts)]
  for (taps, parts) in stops {
    phone.tap_all(taps)
    notice = phone.tab.bounding_box(css("[role=alert]"))
    expect phone.shows_all("[role=alert], {parts}")
    expect phone.tab.bounding_boxes(css(parts)).all(part => not part.overlaps(notice))
  }
}
