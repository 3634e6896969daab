// What's on the screen, as Chromium lays it out.
import test_tabs { BrowserTab, css, open_blank_tab, wait }
import ./reading { has_focus }

with test_tabs

const short_match = "Arm 1, Spots, Arm 6, Sew it, Arm 6, Lace"
const in_lesson = "{short_match}, Reveal the hidden pairing"

data Phone { tab: BrowserTab, height: Int }

// The first pattern with a friend, after these taps.
fn open_phone(size: (Int, Int), taps: Str) -> Phone {
  tab = open_blank_tab()
  tab.add_touch_screen()
  tab.resize(size.0, size.1)
  tab.visit("/")
  phone = Phone { tab, height: size.1 }
  phone.tap("A friend, {taps}")
  phone
}

// A control that's off the screen is scrolled to first. The pause keeps two taps from counting as
// a double one.
fn Phone.tap(self, labels: Str) {
  for label in labels.split_text(", ") {
    @tab.tap(label)
    wait(600ms)
  }
}

fn Phone.scrolled(self) -> F64 { -@tab.bounding_box(css(".masthead")).y }

fn Phone.shows_all(self, selector: Str) -> Bool {
  @tab.bounding_boxes(css(selector)).all(box => box.y >= 0.0 and box.y + box.height <= F64(@height))
}

const lesson_parts = ".peg.arms, .ribbons path, .lesson header button"
const match_parts = ".prompt, .peg.arms, .fit"

test "the lesson opens with its arms, gold and arrows in sight, and stays put as its pages turn" {
  set_time_limit(120s)
  phone = open_phone(each((360, 640), (390, 664)), in_lesson)
  expect phone.tab.count(css(".ribbons path")) == 6 and phone.shows_all(lesson_parts)
  expect has_focus(phone.tab, ".lesson")
  before = phone.scrolled()
  for arrow in ["Later", "Earlier"] {
    for _ in 0..5 {
      phone.tap(arrow)
      expect phone.scrolled() == before
    }

    expect phone.tab.is_disabled(arrow) and has_focus(phone.tab, ".lesson")
  }
}

test "a match that's started from below the lesson opens with its prompt, arms and fits in sight" {
  set_time_limit(120s)
  phone = open_phone(each((360, 640), (390, 844)), in_lesson)
  button = each("Rematch", "Next cardigan", "Purl")
  phone.tap(button)
  expect phone.tab.is_visible("Choose any arm to begin the yarn.") and phone.shows_all(match_parts)
  expect if button == "Purl" {
    phone.tab.is_focused("Purl")
  } else {
    has_focus(phone.tab, ".prompt .tools")
  }
}
