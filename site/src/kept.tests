import random
import test_tabs { BrowserTab, becomes_true, css, open_blank_tab, open_tab, wait }
import ./reading {
  click_all, fit_lines, follow_hint, move_at_random, offered, open_for_two, prompt, strands,
  take_hint, win_unaided,
}
import ./rules/game { Game }
import ./rules/patterns { Pattern }

with test_tabs

// All that the page shows of the match.
fn shown(tab: BrowserTab) -> List<Text> {
  tab.texts(css(".masthead p, .tailor, .peg.visited, .peg.tip, .peg.offered, .tools :enabled"))
    + [prompt(tab), fit_lines(tab), strands(tab)]
}

fn tally(tab: BrowserTab) -> Text {
  tab.click("Patterns")
  text = tab.texts(css(".tally")).join("")
  tab.click("Close")
  text
}

test "a reload keeps an alteration, which Unpick still takes back" {
  tab = open_for_two()
  click_all(tab, ["Arm 2", "Alter a fit", "Arm 2", "Lace", "Sew it"])
  tab.reload()
  expect prompt(tab).starts_with("The sleeve tailor's turn") and tab.is_disabled("Alter a fit")
  expect offered(tab) == ["Zigzag", "Hearts", "Lace"]
  tab.click("Unpick")
  expect offered(tab) == ["Zigzag", "Hearts"]
  tab.reload()
  expect offered(tab) == ["Zigzag", "Hearts"] and tab.is_enabled("Alter a fit")
}

test "a stuck tailor comes back with the needle, and a finished match with its lesson" {
  tab = open_for_two()
  click_all(tab, ["Arm 1", "Spots"])
  tab.reload()
  expect prompt(tab).ends_with(": Spots has no fit left, but you can sew one. Pick an arm.")
  click_all(tab, ["Arm 6", "Sew it", "Arm 6", "Lace"])
  tab.reload()
  expect prompt(tab).starts_with("The sleeve tailor wins")
  tab.click("Reveal the hidden pairing")
  expect tab.count(css(".bead")) == 6
  tab.click("Purl")
  expect prompt(tab) == "Your turn: Choose any arm to begin the yarn."
}

test "a reload changes nothing, at any position of a match" {
  set_time_limit(120s)
  tab = open_for_two()
  chosen = each(Pattern.tight_knit, Pattern.the_kraken)
  click_all(tab, ["Patterns", chosen.title])
  var rng = random.new(Int(chosen)), game = Game(chosen.cardigan())
  while game.winner() is none {
    move_at_random(tab, edit game, edit rng)
    before = shown(tab)
    tab.reload()
    expect shown(tab) == before
  }
}

test "an unaided win earns its button, however often the page is reloaded" {
  set_time_limit(120s)
  tab = open_tab("/")
  win_unaided(tab, reloads: true)
  for _ in 0..2 {
    expect prompt(tab).starts_with("You win Hem's button!") and tally(tab) == "You have 1 of 24."
    tab.reload()
  }
}

test "a reload doesn't forget help" {
  set_time_limit(120s)
  tab = open_tab("/")
  click_all(tab, each("Hint", "Arm 1, Unpick").split_text(", "))
  tab.reload()
  win_unaided(tab)
  for _ in 0..2 {
    expect prompt(tab).starts_with("You win!") and tally(tab) == "You have 0 of 24."
    tab.reload()
  }
}

test "a cardigan from the rag bag comes back, and the rival takes just one turn" {
  set_time_limit(120s)
  tab = open_tab("/")
  tab.resize(360, 740)
  tab.click("Sepia")

  // The player is dealt each side in turn.
  sides = each("You then Sepia", "Sepia then You")
  while not tab.is_visible("From the rag bag")
      or tab.texts(css(".tailor strong")).join(" then ") != sides {
    click_all(tab, ["Patterns", "A random one from the rag bag"])
  }

  expect becomes_true(3s, () => prompt(tab).starts_with("Your turn"))
  tab.click("Hint")
  follow_hint(tab)
  (before, length) = (shown(tab), tab.count(css(".peg.visited")))
  tab.reload()
  expect shown(tab) == before and prompt(tab).starts_with("Sepia's turn")
  expect tab.is_visible("From the rag bag") and not tab.overflows_horizontally(css("html"))
  wait(10s)
  expect tab.count(css(".peg.visited")) == length + 1
}

test "a rival who has altered goes on to step, and doesn't alter again" {
  tab = open_tab("/")
  while tab.texts(css(".tailor small"))[1] == "one alteration left" {
    take_hint(tab)
    wait(1s)
  }

  (before, fits, length) = (shown(tab), fit_lines(tab), tab.count(css(".peg.visited")))
  tab.reload()
  expect shown(tab) == before
  wait(10s)
  expect fit_lines(tab) == fits and tab.count(css(".peg.visited")) == length + 1
}

test "open tabs play their own matches, and one that opens gets the match that changed last" {
  first = open_for_two()
  click_all(first, ["Arm 2", "Hint"])
  second = open_tab("/")
  second.click("Zigzag")
  first.click("Hearts")
  expect strands(first) == "2e" and strands(second) == "2c"
  expect strands(open_tab("/")) == "2e"
  second.click("Arm 3")

  // None of these changes the first tab's match.
  click_all(first, ["Hint", "Alter a fit", "Cancel", "Lace"])
  expect strands(first) == "2e"
  first.close()
  expect strands(open_tab("/")) == "2c 3c"
}

test "a tin from before matches were kept still opens, on its pattern and rival" {
  tab = open_blank_tab()
  tab.store(
    :local,
    "tin",
    `{"buttons":[{"pattern":"rock_pool","rival":"crab"}],"latest":{"pattern":"tight_knit","rival":"cuttlefish"}}`,
  )
  tab.visit("/")
  expect tab.is_visible("Tight Knit") and tab.texts(css(".tailor strong")) == ["You", "Sepia"]
  expect prompt(tab) == "Your turn: Choose any arm to begin the yarn."
  expect tally(tab) == "You have 1 of 24."
}

// If this fails, a change has given everyone's kept seed a different cardigan.
test "a kept match is read as a browser saved it, and its seed gives the same cardigan" {
  tab = open_blank_tab()
  tab.store(
    :local,
    "match",
    `{"origin":{"rag_bag":123456789},"rival":"friend","moves":[{"step":{"arm":1}},{"alter":{"arm":1,"sleeve":8}},{"step":{"sleeve":8}}],"has_had_help":true}`,
  )
  tab.visit("/")
  expect strands(tab) == "2i"
  expect fit_lines(tab) == "1a 1i 2a 2h 2i 3b 3h 4c 4d 4e 4f 4g 4i 5b 5f 5g 5j 6a 6h 7a 7i 8h 8i"
}
