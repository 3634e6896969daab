import test_tabs { BrowserTab, css, open_tab, role }
import ./testing/fixtures { short_match, short_opening, to_short_lesson }
import ./testing/playing { click_all, open_for_two }
import ./testing/reading { has_focus, strands }

with test_tabs

// What to click to reach a kind of screen, in a match with a friend.
data Screen { clicks: List<Text>, is_storage_full: Bool = false }

const screens: List<Screen> = [
  Screen { clicks: ["Arm 2"] },
  Screen { clicks: ["Alter a fit", "Arm 2", "Lace"] },
  Screen { clicks: short_opening + ["Arm 6"] },
  Screen { clicks: ["Pin ribbons", "Arm 2", "Hearts", "Check"] },
  Screen { clicks: short_opening + ["Pin ribbons", "Arm 3"] },
  Screen { clicks: ["Patterns"] },
  Screen { clicks: ["Arm 2", "Patterns"] },
  Screen { clicks: ["Arm 2", "Purl"] },
  Screen { clicks: ["Arm 2", "Patterns", "Rock Pool"] },
  Screen { clicks: short_match },
  Screen { clicks: to_short_lesson + ["Position 2"] },
  Screen { clicks: to_short_lesson + ["Position 5"] },
  Screen { clicks: to_short_lesson + ["Patterns"] },
  Screen { clicks: ["Arm 2"], is_storage_full: true },
  Screen { clicks: to_short_lesson, is_storage_full: true },
]

fn open_screen(screen: Screen, browser: Str) -> BrowserTab {
  tab = open_tab("/", browser: browser)
  tab.click("A friend")
  tab.set_storage_full(screen.is_storage_full)
  click_all(tab, screen.clicks)
  tab
}

// Everything that Tab stops at. One arm or sleeve stands for all those that aren't offered.
fn controls(tab: BrowserTab) -> List<Text> {
  var names = Set<Text>()
  for _ in 0..=tab.count(css("button")) {
    tab.press("tab")
    if has_focus(tab, "button:not(.peg), .peg.offered, .peg.tip") {
      _ = names.add(tab.name_of(css(":focus")))
    }
  }

  names.keys()
}

test "any control that's pressed keeps the focus, or hands it to the lesson or the match's tools" {
  set_time_limit(240s)
  screen = screens[each(0..screens.size)]
  names = controls(open_screen(screen, "survey"))
  expect names.size >= 2
  for name in names {
    tab = open_screen(screen, name)
    tab.press_in(name, "enter")
    is_kept = has_focus(tab, "button:enabled") and tab.name_of(css(":focus")) == name
    home =
      ["dialog", ".lesson"].first_where(place => tab.count(css(place)) > 0) else ".prompt .tools"
    expect (name, is_kept or has_focus(tab, home)) == (name, true)
    tab.close()
  }
}

test "Unpick keeps the focus for as long as it can be pressed again" {
  tab = open_for_two()
  click_all(tab, ["Arm 2", "Hearts"])
  tab.press_in("Unpick", "enter")
  expect tab.is_focused("Unpick")
  tab.press("enter")
  expect tab.is_disabled("Unpick") and has_focus(tab, ".prompt .tools")
}

test "Escape ends pinning without dropping the focus" {
  tab = open_for_two()
  click_all(tab, ["Pin ribbons", "Arm 2", "Hearts", "Check"])
  tab.focus(each("Clear", "Check", "Swap along it", "Done"))
  tab.press("escape")
  expect tab.is_visible("Pin ribbons") and has_focus(tab, ".prompt .tools")
}

test "dismissing the notice of a refused save hands the focus to the match, which plays on" {
  tab = open_for_two()
  tab.set_storage_full(true)
  tab.click("Arm 2")
  expect tab.has_text(role(:alert), "couldn't be saved")
  tab.press_in("Dismiss", "enter")
  expect tab.count(role(:alert)) == 0 and has_focus(tab, ".prompt .tools")
  tab.click("Hearts")
  expect strands(tab) == "2e"
}
