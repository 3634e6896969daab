import test_tabs { BrowserTab, css, open_tab, role }
import ./testing/playing { click_all }
import ./testing/reading { has_focus, strands }

with test_tabs

const lost_match = "Arm 1, Spots, Arm 6, Sew it, Arm 6, Lace"
const in_lesson = "{lost_match}, Reveal the hidden pairing"

// A screen that begins with this is reached while the browser's storage is full.
const with_no_room = "With no room: "

// What to click to reach each kind of screen, in a match with a friend.
const screens: List<Text> = [
  "Arm 2",
  "Alter a fit, Arm 2, Lace",
  "Arm 1, Spots, Arm 6",
  "Pin ribbons, Arm 2, Hearts, Check",
  "Arm 1, Spots, Pin ribbons, Arm 3",
  "Patterns",
  "Arm 2, Patterns",
  "Arm 2, Purl",
  "Arm 2, Patterns, Rock Pool",
  lost_match,
  "{in_lesson}, Position 2",
  "{in_lesson}, Position 5",
  "{in_lesson}, Patterns",
  "{with_no_room}Arm 2",
  "{with_no_room}{in_lesson}",
]

fn open_screen(clicks: Str, browser: Str) -> BrowserTab {
  tab = open_tab("/", browser: browser)
  tab.click("A friend")
  tab.set_storage_full(clicks.starts_with(with_no_room))
  click_all(tab, clicks.replace(with_no_room, "").split_text(", "))
  tab
}

// Everything that Tab stops at. One arm or sleeve stands for all those that aren't offered.
fn controls(tab: BrowserTab) -> List<Text> {
  var names = Set<Text>()
  for _ in 0..=tab.count(css("button")) {
    tab.press("tab")
    if has_focus(tab, "button:not(.peg), .peg.offered, .peg.tip") {
      _ = names.add(tab.name_of(css(":focus")))
    }
  }

  names.keys()
}

test "any control that's pressed keeps the focus, or hands it to the lesson or the match's tools" {
  set_time_limit(240s)
  clicks = screens[each(0..screens.size)]
  names = controls(open_screen(clicks, "survey"))
  expect names.size >= 2
  for name in names {
    tab = open_screen(clicks, name)
    tab.press_in(name, "enter")
    is_kept = has_focus(tab, "button:enabled") and tab.name_of(css(":focus")) == name
    home =
      ["dialog", ".lesson"].first_where(place => tab.count(css(place)) > 0) else ".prompt .tools"
    expect (name, is_kept or has_focus(tab, home)) == (name, true)
    tab.close()
  }
}

test "Unpick keeps the focus for as long as it can be pressed again" {
  tab = open_screen("Arm 2, Hearts", "tab")
  tab.press_in("Unpick", "enter")
  expect tab.is_focused("Unpick")
  tab.press("enter")
  expect tab.is_disabled("Unpick") and has_focus(tab, ".prompt .tools")
}

test "Escape ends pinning without dropping the focus" {
  tab = open_screen("Pin ribbons, Arm 2, Hearts, Check", "tab")
  tab.focus(each("Clear", "Check", "Swap along it", "Done"))
  tab.press("escape")
  expect tab.is_visible("Pin ribbons") and has_focus(tab, ".prompt .tools")
}

test "dismissing the notice of a refused save hands the focus to the match, which plays on" {
  tab = open_screen("A friend", "tab")
  tab.set_storage_full(true)
  tab.click("Arm 2")
  expect tab.has_text(role(:alert), "couldn't be saved")
  tab.press_in("Dismiss", "enter")
  expect tab.count(role(:alert)) == 0 and has_focus(tab, ".prompt .tools")
  tab.click("Hearts")
  expect strands(tab) == "2e"
}
