import random
import test_tabs { BrowserTab, css, open_tab, wait }
import ./knits { title_of }
import ./rules/fits { Spot }
import ./rules/foresight { winning_turn }
import ./rules/helpers { left_of, most_pairs, shortest_chains }
import ./testing/fixtures { short_match }
import ./testing/playing {
  click_all, make_alteration, make_step, move_at_random, open_for_two, play_until_rival_alters,
}
import ./testing/reading { drawn, fit_lines, fresh_game, offered, pinned, prompt, spelled, strands }

with test_tabs

test "the rival answers after a moment, and the player can't step for them" {
  tab = open_tab("/")
  expect prompt(tab) == "Your turn: Choose any arm to begin the yarn."
  tab.click("Arm 2")
  tab.fire_event("Hearts", "click")
  expect prompt(tab) == "Hem's turn: Hem is choosing a sleeve…"
  expect strands(tab) == "" and offered(tab) == [] and tab.is_disabled("Alter a fit")
  expect tab.texts(css(".tailor[aria-current] strong")) == ["Hem"]
  wait(1s)
  expect strands(tab) is "2c" | "2e"
  expect prompt(tab).starts_with("Your turn: Choose an arm that fits")
}

test "a rival who's replaced while thinking doesn't step in the new match" {
  tab = open_tab("/")
  tab.click("Arm 2")
  wait(900ms)
  click_all(tab, ["A friend", "Start a new match", "Arm 3"])
  wait(5s)
  expect prompt(tab) == "The sleeve tailor's turn: Choose a sleeve that fits arm 3."
}

test "the master punishes a poor first arm" {
  tab = open_tab("/")
  click_all(tab, ["Sepia", "Arm 1"])
  wait(1s)
  click_all(tab, ["Arm 6", "Sew it", "Arm 6"])
  wait(2s)
  expect prompt(tab).starts_with("Sepia wins") and tab.count(css(".shower")) == 0
}

// A rival who guessed the last step would pass all twelve matches once in half a million runs.
test "once both alterations are spent, Sepia finds the one winning step of three every time" {
  set_time_limit(120s)
  tab = open_tab("/")
  click_all(tab, ["Sepia", "Patterns", "Rock Pool"])
  for _ in 0..12 {
    click_all(tab, ["Alter a fit", "Arm 2", "Zigzag", "Snip it", "Arm 7"])
    wait(1s)
    tab.click("Arm 2")
    wait(2s)
    expect tab.texts(css(".tailor small"))
      == ["snipped arm 2 from Zigzag", "sewed arm 2 to Stripes"]
    tab.click("Arm 3")
    expect fit_lines(tab, selector: ".next") == "3b 3c 3d"
    wait(1s)
    expect prompt(tab).starts_with("Sepia wins: Spots has no fit left")
    tab.click("Rematch")
  }
}

test "a rival's alteration is announced before their step" {
  tab = open_tab("/")
  play_until_rival_alters(tab)
  expect prompt(tab) == "Hem's turn: Hem {tab.texts(css(".tailor small"))[1]}!"
  wait(1s)
  expect prompt(tab).starts_with("Your ")
}

test "each tailor's alteration is listed, and the one left without a fit loses" {
  tab = open_for_two()
  click_all(tab, short_match[..5])
  expect tab.texts(css(".tailor small")) == ["sewed arm 6 to Spots", "one alteration left"]
  click_all(tab, short_match[5..])
  expect prompt(tab).starts_with("The sleeve tailor wins: Lace has no fit left")
  expect offered(tab) == [] and tab.count(css(".shower")) == 1
  expect tab.is_visible("2 of 8. I'll take it!")
}

// Waits for the rival's move, reads it from the drawing, and makes it in `game` too.
fn follow_rival(tab: BrowserTab, edit game: Game) {
  wait(1s)
  shown = drawn(tab, ".fits")
  changed = (shown + game.fits).filter(fit => shown.has(fit) != game.fits.has(fit))
  if changed is [fit] {
    expect game.alter(fit)
  } else {
    tip = tab.name_of(css(".peg.tip"))
    to = game.spots().first_where(spot => title_of(spot) == tip) else panic("no spot is {tip}")
    expect changed == [] and game.step(to)
  }

  expect tab.count(css(".peg.visited")) == game.yarn.size
}

test "each rival plays every pattern to its end by the rules, and only Sepia keeps every win" {
  set_time_limit(120s)
  name = each("Purl", "Hem", "Sepia")
  tab = open_tab("/")
  tab.click(name)
  var rng = random.new(1), chances = 0, slips = 0
  for chosen in Pattern.all[..] + Pattern.all {
    click_all(tab, ["Patterns", chosen.title])
    var position = Game(chosen.cardigan())
    while position.winner() is none {
      if position.mover() == chosen.side {
        move_at_random(tab, edit position, edit rng)
        continue
      }

      could_win = favorite(position) != chosen.side
      follow_rival(tab, edit position)
      if could_win { chances += 1 }
      if could_win and favorite(position) == chosen.side { slips += 1 }
    }

    expect prompt(tab)
      .starts_with(if position.winner() == chosen.side { "You win" } else { "{name} wins" })
  }

  expect chances >= 20
  expect (slips == 0) == (name == "Sepia")
}

// Reads a new match from the page, and wins it with no hint.
fn play_perfectly(tab: BrowserTab) {
  var position = fresh_game(tab)
  while position.winner() is none {
    if winning_turn(position) is some(turn) {
      if turn.alteration is some(fit) { make_alteration(tab, edit position, fit) }
      make_step(tab, edit position, turn.to)
    } else {
      follow_rival(tab, edit position)
    }
  }
}

test "an unaided win earns that rival's button on that pattern, and none from the rag bag" {
  set_time_limit(120s)
  tab = open_tab("/")
  names = List.filled_by(Pattern.all.size, at => Text(["Purl", "Hem", "Sepia"][at % 3]))
  for name in names {
    tab.click(name)
    play_perfectly(tab)
    expect prompt(tab).starts_with("You win {name}'s button!")
    tab.click("Next cardigan")
  }

  expect tab.is_visible("From the rag bag")
  play_perfectly(tab)
  expect prompt(tab).starts_with("You win!")
  tab.reload()
  tab.click("Patterns")
  for at, name in names {
    expect tab.texts(css(".entry:nth-child({at + 1}) .won")) == [name]
  }
}

// Chooses pairs at random and then checks them, both on the page and in `model`. Returns whether
// there was a chain to swap along.
fn pin_at_random(
  tab: BrowserTab,
  position: Game,
  edit model: List<Fit>,
  edit rng: random.Rng,
) -> Bool {
  left = left_of(position)
  tab.click("Pin ribbons")
  for _ in 0..4 {
    pair = rng.choice(position.fits + model + [Fit { arm: rng.below(8), sleeve: rng.below(9) }])
      else panic("there's always one")
    for end in rng.sample([Spot.arm(pair.arm), Spot.sleeve(pair.sleeve)], 2) {
      tab.click(title_of(end))
    }

    expect prompt(tab).contains("can't be pinned") == not left.has(pair)
    if not left.has(pair) { continue }
    was_pinned = model.has(pair)
    model.retain(ribbon => ribbon.arm != pair.arm and ribbon.sleeve != pair.sleeve)
    if not was_pinned { model.push(pair) }
  }

  tab.click("Check")
  is_largest = model.size == most_pairs(left, 0, [])
  expect pinned(tab) == spelled(model)
    and prompt(tab).contains("No pairing is larger") == is_largest
  if not is_largest {
    links = drawn(tab, ".chain", selector: ".link")
    expect shortest_chains(left, model).has(links)
    model.retain(ribbon => links.all(link => link.arm != ribbon.arm))
    model.extend(links)
    tab.click("Swap along it")
  }

  tab.click("Done")
  not is_largest
}

test "ribbons follow a plain model through pinning, moves, reloads and Unpick" {
  set_time_limit(240s)
  tab = open_tab("/")
  name = each("A friend", "Hem")
  tab.click(name)
  var rng = random.new(1), swaps = 0, unpicks = 0
  for chosen in [Pattern.tight_knit, Pattern.the_kraken] {
    click_all(tab, ["Patterns", chosen.title])
    var position = Game(chosen.cardigan()), model = List<Fit>(), turns = List<(Game, List<Fit>)>()
    while position.winner() is none {
      if name == "Hem" and position.mover() != chosen.side {
        follow_rival(tab, edit position)
      } else if rng.chance(0.2) and turns.pop() is some(earlier) {
        tab.reload()
        tab.click("Unpick")
        (position, model) = earlier
        unpicks += 1
      } else {
        swaps += Int(pin_at_random(tab, position, edit model, edit rng))
        turns.push((copy position, copy model))
        move_at_random(tab, edit position, edit rng)
      }

      left = left_of(position)
      model.retain(ribbon => left.has(ribbon))
      expect pinned(tab) == spelled(model) and fit_lines(tab) == spelled(position.fits)
      expect tab.count(css(".peg.visited")) == position.yarn.size
    }
  }

  expect swaps >= 4 and unpicks >= 1
}
