import json
import random
import test_tabs { BrowserTab, becomes_true, css, open_blank_tab, open_tab, role, wait }
import ./matches { Origin, seed_count }
import ./rules/game { Game }
import ./rules/moves { Move }
import ./rules/patterns { Pattern }
import ./rules/turns { altering_turns, plain_turns }
import ./testing/fixtures { short_ending, short_opening, the_six }
import ./testing/playing {
  click_all, move_at_random, open_for_two, pin, play_until_rival_alters, take_hint, win_unaided,
}
import ./testing/reading { fit_lines, offered, pinned, prompt, spelled, strands }

with test_tabs

// All that the page shows of the match.
fn shown(tab: BrowserTab) -> List<Text> {
  tab.texts(css(".masthead p, .tailor, .peg.visited, .peg.tip, .peg.offered, .tools :enabled"))
    + [prompt(tab), fit_lines(tab), strands(tab)]
}

fn tally(tab: BrowserTab) -> Text {
  tab.click("Patterns")
  text = tab.texts(css(".tally")).join("")
  tab.click("Close")
  text
}

test "a reload keeps an alteration, which Unpick still takes back" {
  tab = open_for_two()
  click_all(tab, ["Arm 2", "Alter a fit", "Arm 2", "Lace", "Sew it"])
  tab.reload()
  expect prompt(tab).starts_with("The sleeve tailor's turn") and tab.is_disabled("Alter a fit")
  expect offered(tab) == ["Zigzag", "Hearts", "Lace"]
  tab.click("Unpick")
  expect offered(tab) == ["Zigzag", "Hearts"]
  tab.reload()
  expect offered(tab) == ["Zigzag", "Hearts"] and tab.is_enabled("Alter a fit")
}

test "a stuck tailor comes back with the needle, and a finished match with its lesson" {
  tab = open_for_two()
  click_all(tab, short_opening)
  tab.reload()
  expect prompt(tab).ends_with(": Spots has no fit left, but you can sew one. Pick an arm.")
  click_all(tab, short_ending)
  tab.reload()
  expect prompt(tab).starts_with("The sleeve tailor wins")
  tab.click("Reveal the hidden pairing")
  expect tab.count(css(".bead")) == 6
  tab.click("Purl")
  expect prompt(tab) == "Your turn: Choose any arm to begin the yarn."
}

test "a reload changes nothing, at any position of a match" {
  set_time_limit(120s)
  tab = open_for_two()
  chosen = each(Pattern.tight_knit, Pattern.the_kraken)
  click_all(tab, ["Patterns", chosen.title])
  var rng = random.new(Int(chosen)), game = Game(chosen.cardigan())
  while game.winner() is none {
    move_at_random(tab, edit game, edit rng)
    before = shown(tab)
    tab.reload()
    expect shown(tab) == before
  }
}

test "an unaided win earns its button, however often the page is reloaded" {
  set_time_limit(120s)
  tab = open_tab("/")
  win_unaided(tab, reloads: true)
  for _ in 0..2 {
    expect prompt(tab).starts_with("You win Hem's button!") and tally(tab) == "You have 1 of 24."
    tab.reload()
  }
}

test "a reload doesn't forget help" {
  set_time_limit(120s)
  tab = open_tab("/")
  help: List<Text> = each(["Hint"], ["Arm 1", "Unpick"], ["Pin ribbons", "Check"])
  click_all(tab, help)
  tab.reload()
  win_unaided(tab)
  for _ in 0..2 {
    expect prompt(tab).starts_with("You win!") and tally(tab) == "You have 0 of 24."
    tab.reload()
  }
}

test "a cardigan from the rag bag comes back, and the rival takes just one turn" {
  set_time_limit(120s)
  tab = open_tab("/")
  tab.resize(360, 740)
  tab.click("Sepia")

  // The player is dealt each side in turn.
  sides = each("You then Sepia", "Sepia then You")
  while not tab.is_visible("From the rag bag")
      or tab.texts(css(".tailor strong")).join(" then ") != sides {
    click_all(tab, ["Patterns", "A random one from the rag bag"])
  }

  expect becomes_true(3s, () => prompt(tab).starts_with("Your turn"))
  take_hint(tab)
  (before, length) = (shown(tab), tab.count(css(".peg.visited")))
  tab.reload()
  expect shown(tab) == before and prompt(tab).starts_with("Sepia's turn")
  expect tab.is_visible("From the rag bag") and not tab.overflows_horizontally(css("html"))
  wait(10s)
  expect tab.count(css(".peg.visited")) == length + 1
}

test "a rival who has altered goes on to step, and doesn't alter again" {
  tab = open_tab("/")
  play_until_rival_alters(tab)
  (before, fits, length) = (shown(tab), fit_lines(tab), tab.count(css(".peg.visited")))
  tab.reload()
  expect shown(tab) == before
  wait(10s)
  expect fit_lines(tab) == fits and tab.count(css(".peg.visited")) == length + 1
}

test "open tabs play their own matches, and one that opens gets the match that changed last" {
  first = open_for_two()
  click_all(first, ["Arm 2", "Hint"])
  second = open_tab("/")
  second.click("Zigzag")
  first.click("Hearts")
  expect strands(first) == "2e" and strands(second) == "2c"
  expect strands(open_tab("/")) == "2e"
  second.click("Arm 3")

  // None of these changes the first tab's match.
  click_all(first, ["Hint", "Alter a fit", "Cancel", "Lace"])
  expect strands(first) == "2e"
  first.close()
  expect strands(open_tab("/")) == "2c 3c"
}

test "a tin from before matches were kept still opens, on its pattern and rival" {
  tab = open_blank_tab()
  tab.store(
    :local,
    "tin",
    `{"buttons":[{"pattern":"rock_pool","rival":"crab"}],"latest":{"pattern":"tight_knit","rival":"cuttlefish"}}`,
  )
  tab.visit("/")
  expect tab.is_visible("Tight Knit") and tab.texts(css(".tailor strong")) == ["You", "Sepia"]
  expect prompt(tab) == "Your turn: Choose any arm to begin the yarn."
  expect tally(tab) == "You have 1 of 24."
}

// If this fails, a change has given everyone's kept seed a different cardigan.
test "a kept match is read as a browser saved it, and its seed gives the same cardigan" {
  tab = open_blank_tab()
  tab.store(
    :local,
    "match",
    `{"origin":{"rag_bag":123456789},"rival":"friend","moves":[{"step":{"arm":1}},{"alter":{"arm":1,"sleeve":8}},{"step":{"sleeve":8}}],"has_had_help":true}`,
  )
  tab.visit("/")
  expect strands(tab) == "2i"
  expect fit_lines(tab) == "1a 1i 2a 2h 2i 3b 3h 4c 4d 4e 4f 4g 4i 5b 5f 5g 5j 6a 6h 7a 7i 8h 8i"
}

const apology = "Your last match couldn't be brought back, so this is a fresh one."

test "a kept match that's damaged gives way to a fresh one, says so once, and costs no button" {
  set_time_limit(120s)
  tab = open_tab("/")
  win_unaided(tab)
  click_all(tab, ["A friend", "Arm 2", "Hearts", "Arm 4"])
  good = tab.stored(:local, "match") else panic("nothing was kept")
  for damaged in [
    good.replace(`{"arm":3}`, `{"arm":1}`),
    good.replace(`{"sleeve":4}},{"step":{"arm":3}`, `{"sleeve":8}`),
    "moths",
    "",
    "null",
    good.replace(`{"arm":3}`, `{"arm":8}`),
    good.replace("first_fitting", "last_fitting"),
    good.replace(`{"pattern":"first_fitting"}`, `{"rag_bag":-1}`),
    good.replace(`,"has_had_help":false`, ""),
    "[".repeat(100_000),
  ] {
    tab.store(:local, "match", damaged)
    tab.reload()
    expect prompt(tab) == "The arm tailor's turn: Choose any arm to begin the yarn.: {apology}"
    expect tab.is_visible("First Fitting") and tally(tab) == "You have 1 of 24."
  }

  tab.reload()
  expect prompt(tab) == "The arm tailor's turn: Choose any arm to begin the yarn."
}

test "the fresh match is on the latest pattern, and its sentence outlasts the rival's first step" {
  tab = open_tab("/")
  click_all(tab, ["Purl", "Patterns", "Sunday Best"])
  tab.store(:local, "match", "moths")
  tab.reload()
  wait(1s)
  expect tab.is_visible("Sunday Best") and tab.texts(css(".tailor strong")) == ["Purl", "You"]
  expect prompt(tab).starts_with("Your turn") and tab.is_visible(apology)
  tab.click(each(offered(tab)[0], "Hem"))
  expect not tab.is_visible(apology)
}

test "a damaged tin doesn't cost the match" {
  tab = open_for_two()
  click_all(tab, ["Arm 2", "Hearts"])
  tab.store(:local, "tin", "moths")
  tab.reload()
  expect strands(tab) == "2e" and prompt(tab).starts_with("The arm tailor's turn")
}

test "a match plays on in a browser that can't save it, and the page says so" {
  tab = open_for_two()
  expect tab.count(role(:alert)) == 0
  tab.set_storage_full(true)
  click_all(tab, ["Arm 2", "Hearts"])
  expect strands(tab) == "2e" and tab.has_text(role(:alert), "saved")
}

test "the notice of a refused save stays dismissed, until a save has worked and another is refused" {
  tab = open_for_two()
  tab.set_storage_full(true)
  click_all(tab, ["Arm 2", "Dismiss", "Hearts"])
  expect tab.count(role(:alert)) == 0
  for (is_full, step) in [(false, "Arm 4"), (true, "Cable"), (false, "Arm 3")] {
    tab.set_storage_full(is_full)
    tab.click(step)
    expect tab.count(role(:alert)) == Int(is_full)
  }
}

test "a button that can't be saved is told of, though the match's notice was dismissed" {
  tab = open_tab("/")
  tab.set_storage_full(true)
  click_all(tab, ["Arm 2", "Dismiss"])
  win_unaided(tab)
  expect prompt(tab).starts_with("You win Hem's button!") and tab.has_text(role(:alert), "saved")
}

// The moves of a whole match, played at random.
fn random_moves(take game: Game, edit rng: random.Rng) -> List<Move> {
  var moves = List<Move>()
  loop {
    alters = game.steps().is_empty() or rng.chance(0.15)
    turn = rng.choice(if alters { altering_turns(game) } else { [] })
      else rng.choice(plain_turns(game))
      else return moves
    if turn.alteration is some(fit) and game.alter(fit) { moves.push(:alter(fit)) }
    if game.step(turn.to) { moves.push(:step(turn.to)) }
  }
}

test "a kept match with a move out of place comes back just if the rules allow every move" {
  set_time_limit(240s)
  tab = open_for_two()
  var rng = random.new(1), allowed = 0, refused = 0
  for _ in 0..24 {
    origin = Origin.rag_bag(rng.below(seed_count))
    var game = Game(origin.cardigan())
    var moves = random_moves(game, edit rng)
    (from, to) = (rng.below(moves.size), rng.below(moves.size))
    moves[to] = copy moves[from]
    moves.truncate(to + rng.below(3))
    var is_allowed = true
    for move in moves {
      is_allowed = is_allowed and match move {
        :step(spot) => game.step(spot)
        :alter(fit) => game.alter(fit)
      }
    }

    tab.store(:local, "match", json.encode(Record {
      origin,
      rival: :friend,
      moves,
      has_had_help: false,
    }))

    tab.reload()
    expect tab.is_visible(apology) == not is_allowed
    if is_allowed { allowed += 1 } else { refused += 1 }
    if not is_allowed { game = Game(Pattern.first_fitting.cardigan()) }
    expect fit_lines(tab) == spelled(game.fits) and tab.count(css(".peg.visited")) == game.yarn.size
  }

  expect allowed >= 5 and refused >= 5
}

test "every position's ribbons come back, but pinning doesn't" {
  tab = open_for_two()
  pin(tab, the_six)
  click_all(tab, ["Done", "Arm 2", "Hearts", "Arm 4"])
  pin(tab, "4f 2c")
  tab.reload()
  expect pinned(tab) == "1a 3c 4f 5h 6i" and prompt(tab).starts_with("The sleeve tailor's turn")
  tab.click("Unpick")
  expect pinned(tab) == the_six
}

test "pinning isn't help, so it costs no button" {
  set_time_limit(120s)
  tab = open_tab("/")
  pin(tab, the_six)
  tab.reload()
  expect pinned(tab) == the_six
  win_unaided(tab)
  expect prompt(tab).starts_with("You win Hem's button!") and tally(tab) == "You have 1 of 24."
}

test "kept ribbons that are damaged all come off, and don't cost the match" {
  set_time_limit(120s)
  tab = open_for_two()
  pin(tab, the_six)
  click_all(tab, ["Done", "Arm 2", "Hearts"])
  good = tab.stored(:local, "match") else panic("nothing was kept")
  rest = good.cut_text(`,"ribbons":`).0
  for damaged in [
    good.replace(`{"arm":0,"sleeve":0}`, `{"arm":0,"sleeve":2}`),
    good.replace(`{"arm":2,"sleeve":2}`, `{"arm":2,"sleeve":8}`),
    good.replace(`{"arm":2,"sleeve":2}`, `{"arm":2,"sleeve":9}`),
    good.replace(`{"arm":2,"sleeve":2}`, `{"arm":1,"sleeve":2}`),
    good.replace(`{"arm":2,"sleeve":2}`, `{"arm":8,"sleeve":2}`),
    good.replace(`{"arm":2,"sleeve":2}`, `{"arm":2}`),
    good.replace(`"ribbons":[`, `"ribbons":[[],`),
    rest + `,"ribbons":"moths"}`,
    rest + `,"ribbons":null}`,
    rest + `,"ribbons":[[[[[7]]]]]}`,
    rest + "}",
  ] {
    tab.store(:local, "match", damaged)
    tab.reload()
    expect strands(tab) == "2e" and pinned(tab) == "" and not tab.is_visible(apology)
    tab.click("Unpick")
    expect offered(tab) == ["Zigzag", "Hearts"] and pinned(tab) == ""
  }
}

test "kept ribbons are read as a browser saved them" {
  tab = open_blank_tab()
  tab.store(
    :local,
    "match",
    `{"origin":{"pattern":"first_fitting"},"rival":"friend","moves":[{"step":{"arm":1}}],"has_had_help":false,"ribbons":[[{"arm":0,"sleeve":1}],[{"arm":1,"sleeve":4}]]}`,
  )
  tab.visit("/")
  expect pinned(tab) == "2e"
  tab.click("Unpick")
  expect pinned(tab) == "1b"
}

test "two tabs pin their own ribbons, and the ones that are kept go with their own match" {
  first = open_for_two()
  second = open_tab("/")
  click_all(second, ["Arm 2", "Hearts"])
  pin(first, "2c")
  pin(second, "3c")
  expect pinned(first) == "2c" and pinned(second) == "3c"
  click_all(first, ["Arm 4", "Hearts"])
  second.reload()
  expect strands(second) == "" and pinned(second) == "2c 4e"
}
