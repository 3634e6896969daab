import json
import random
import test_tabs { BrowserTab, css, open_tab, wait }
import ../testing/playing {
  click_all, make_alteration, move_at_random, open_for_two, play_by_hints, win_unaided,
}
import ../testing/reading { fit_lines, fresh_game, prompt }

with test_tabs

test "the hints beat the master on every pattern, but earn no button" {
  set_time_limit(120s)
  tab = open_tab("/")
  tab.click("Sepia")
  for at, sleeve_count in [10, 10, 10, 11, 10, 12, 9, 12] {
    expect tab.texts(css(".masthead p")) == [Pattern.all[at].title]
    expect tab.count(css(".peg.sleeves")) == sleeve_count
    play_by_hints(tab)
    expect prompt(tab).starts_with("You win!")
    tab.click("Next cardigan")
  }

  expect tab.is_visible("From the rag bag")
  tab.click("Patterns")
  expect tab.is_visible("You have 0 of 24.")
}

test "the rag bag gives the player a side that can beat the master" {
  set_time_limit(120s)
  tab = open_tab("/")
  tab.click("Sepia")
  var dealt = List<Text>()
  for _ in 0..12 {
    click_all(tab, ["Patterns", "A random one from the rag bag"])
    dealt.push(tab.texts(css(".tailor strong")).join(" then "))
    play_by_hints(tab)
    expect prompt(tab).starts_with("You win!")
  }

  expect dealt.has("You then Sepia") and dealt.has("Sepia then You")
}

// A match between friends, from its start to its end.
fn play_with_an_alteration(tab: BrowserTab, edit rng: random.Rng) {
  var game = fresh_game(tab)
  make_alteration(tab, edit game, game.fits[0])
  while game.winner() is none { move_at_random(tab, edit game, edit rng) }
}

test "Rematch gives a rag bag cardigan as it first was, and Next cardigan draws another" {
  set_time_limit(120s)
  tab = open_for_two()
  click_all(tab, ["Patterns", "A random one from the rag bag"])
  first_fits = fit_lines(tab)
  var rng = random.new(1)
  play_with_an_alteration(tab, edit rng)
  tab.click("Rematch")
  expect fit_lines(tab) == first_fits
  expect tab.texts(css(".tailor small")) == ["one alteration left", "one alteration left"]
  play_with_an_alteration(tab, edit rng)
  tab.click("Next cardigan")
  expect fit_lines(tab) != first_fits and tab.count(css(".peg.visited")) == 0
  expect tab.is_visible("From the rag bag")
}

test "the rival casts on when the player has the sleeves, and a reload keeps the matchup" {
  tab = open_tab("/")
  click_all(tab, ["Purl", "Patterns", "Sunday Best"])
  tab.reload()
  expect tab.is_visible("Sunday Best") and tab.texts(css(".tailor strong")) == ["Purl", "You"]
  wait(1s)
  expect prompt(tab).starts_with("Your turn: Choose a sleeve that fits arm")
}

test "an unaided win earns one button, however often it's repeated, and that's kept" {
  tab = open_tab("/")
  for _ in 0..2 {
    win_unaided(tab)
    expect prompt(tab).starts_with("You win Hem's button!")
    tab.click("Rematch")
  }

  tab.reload()
  tab.click("Patterns")
  expect tab.is_visible("You have 1 of 24.")
  expect tab.count(css(".won")) == 1 and tab.count(css(".entry:first-child .won.crab")) == 1
}

test "the book says whose button was won, without being pointed at" {
  tab = open_tab("/")
  win_unaided(tab)
  tab.press_in("Patterns", "enter")
  expect tab.texts(css(".won")) == ["Hem"]
}

test "any tin's buttons can be read from the book, and are told to a screen reader" (
  wins: List<Matchup>,
) {
  set_time_limit(120s)
  buttons = Set.of(wins.filter(win => win.rival != :friend)).keys()
  tab = open_tab("/")
  tab.store(:local, "tin", "\{\"buttons\":{json.encode(buttons)}}")
  tab.click("Patterns")
  for at, pattern in Pattern.all {
    entry = ".entry:nth-child({at + 1})"
    names = Rival.all
      .filter(rival => buttons.has(Matchup { pattern, rival }))
      .map(rival => Text(rival.title))
    expect tab.texts(css("{entry} .earned > *")) == ["Purl", "Hem", "Sepia"]
    expect tab.texts(css("{entry} .won")) == names
    told = tab.attribute(pattern.title, "aria-description") else panic("it has no description")
    for name in ["Purl", "Hem", "Sepia"] { expect told.contains(name) == names.has(name) }
  }
}

test "going back forfeits the button, but only for that match" {
  tab = open_tab("/")
  click_all(tab, ["Arm 1", "Unpick"])
  win_unaided(tab)
  expect prompt(tab).starts_with("You win!")
  tab.click("Rematch")
  win_unaided(tab)
  expect prompt(tab).starts_with("You win Hem's button!")
}

test "two tabs that are open at once keep each other's buttons" {
  (first, second) = (open_tab("/"), open_tab("/"))
  second.click("Sepia")
  expect first.texts(css(".tailor strong")) == ["You", "Hem"]
  win_unaided(first)
  win_unaided(second)
  first.click("Patterns")
  expect first.is_visible("You have 2 of 24.")
}

test "a tin that can't be read is treated as empty" {
  tab = open_tab("/")
  tab.store(:local, "tin", "moths")
  tab.reload()
  expect tab.is_visible("First Fitting")
}

test "beating a friend earns no button" {
  tab = open_tab("/")
  click_all(tab, ["A friend", "Arm 2", "Hearts", "Arm 4", "Cable", "Arm 8", "Tartan", "Arm 5"])
  click_all(tab, ["Zigzag", "Sew it", "Zigzag", "Arm 3"])
  expect prompt(tab).starts_with("The arm tailor wins")
  tab.click("Patterns")
  expect tab.is_visible("You have 0 of 24.")
}

test "each entry shows its own cardigan and side" {
  tab = open_tab("/")
  tab.click("Patterns")
  expect tab.count(css(".entry:first-child path")) == 20
  expect tab.count(css(".entry:last-child path")) == 26
  expect tab.count(css(".entry:last-child rect")) == 12
  expect tab.texts(css(".entry small"))[..2] == ["You choose arms", "You choose sleeves"]
}
