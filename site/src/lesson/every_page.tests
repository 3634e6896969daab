// Every page of the lessons of random matches, compared with an exhaustive search.
import random
import test_tabs { BrowserTab, css }
import ../knits { name_of, title_of }
import ../rules/fits { Fit, Spot, are_joined, every_spot }
import ../rules/foresight { favorite, winning_turn }
import ../rules/game { Game }
import ../rules/helpers { behind, left_of, most_pairs, most_pinned, random_ribbons }
import ../rules/patterns { Pattern }
import ../rules/turns { Turn }
import ../testing/playing { click_all, move_at_random, open_for_two, pin }
import ../testing/reading {
  bowed, crowded, drawn, expect_marked, expect_position, moral_told, reason_told, slip_marks,
  spelled, tag_of, told_as_yours,
}
import ../words { advice }

with test_tabs

// This goes by an exhaustive search, and not by the page's own way of pairing.
fn expect_a_largest_pairing(tab: BrowserTab, game: Game, gold: [Fit]) {
  left = game.spots().filter(spot => not behind(game).has(spot))
  in_play = left_of(game)
  expect gold.all(ribbon => in_play.has(ribbon))
  expect every_spot.all(spot => gold.count(ribbon => ribbon.touches(spot)) <= 1)
  expect gold.size == most_pairs(in_play, 0, [])

  paired = game.spots().filter(spot => gold.any(ribbon => ribbon.touches(spot)))
  expect_marked(tab, "paired", paired)
  expect_marked(tab, "left-over", left.filter(spot => not paired.has(spot)))
  expect tab.count(css(".worn")) == gold.size
  for ribbon in gold {
    expect tab.attribute(css(".worn[data-arm='{ribbon.arm}']"), "fill")
      == "url(#knit-{ribbon.sleeve})"
  }

  told = moral_told(tab)
  expect told.cut('.').0.contains(if gold.is_empty() { "Nothing" } else { " {gold.size} " })
  expect_its_crowd(tab, left, in_play, gold.size)
}

fn expect_its_crowd(tab: BrowserTab, left: [Spot], in_play: [Fit], most: Int) {
  arms_left = left.filter(spot => spot is :arm(_))
  arms =
    arms_left.filter(arm => most_pairs(in_play.filter(fit => not fit.touches(arm)), 0, []) == most)
  sleeves = left.filter(spot => arms.any(arm => are_joined(in_play, arm, spot)))
  expect crowded(tab) == (arms + sleeves).map(title_of).join(", ")

  told = reason_told(tab)
  named = told.replace(",", "").words().list().map(word => Text(word))
  expect left.filter(spot => named.has(tag_of(spot))) == arms + sleeves
  expect told.ends_with(match arms_left.size - most {
    0 if arms_left.is_empty() => "no arm is left."
    0 => "every arm that's left has a ribbon."
    without => "so {["one", "two", "three", "four"][without - 1]} must go without."
  })
}

// All that the open page's bead means can be heard, and can be seen without color.
fn expect_a_readable_bead(tab: BrowserTab, game: Game, next: read Game?) {
  side = favorite(game)
  told = tab.attribute(css(".bead[aria-current]"), "aria-description") else ""
  expect told.contains(side.name) and not told.contains(side.other().name)
  is_slip = side == game.mover() and next is some(later) and favorite(later) != side
  expect told.contains("slipped") == is_slip

  shape = tab.attribute(css(".bead[aria-current] path"), "d")
  expect shape == tab.attribute(css(".key .{side.name} path"), "d")
  expect shape != tab.attribute(css(".key .{side.other().name} path"), "d")
}

// Returns whether there's a slip here.
fn expect_any_slip_marked(tab: BrowserTab, game: Game, next: read Game?) -> Bool {
  if winning_turn(game) is some(turn) and next is some(later) and favorite(later) != game.mover() {
    made = if later.yarn == game.yarn { later.alterations.last()?.fit } else { none }
    expect slip_marks(tab, "mistake") == marks_of(game, made, later.yarn.get(game.yarn.size))
    expect remedies(game, drawn(tab, ".gold"), turn).any(remedy => {
      slip_marks(tab, "remedy") == marks_of(game, remedy.alteration, remedy.to)
        and tab.texts(css(".deed > .remedy"))
          == ["The way to keep it was to {advice(game, remedy)}."]
    })

    return true
  }

  expect tab.count(css(".marks, .emblem")) == 0
  false
}

// The steps that the gold points to and that keep the win. The hint's turn stands if it's one of
// them, or if there are none.
fn remedies(game: Game, gold: [Fit], hinted: Turn) -> List<Turn> {
  pointed = game.steps().filter(to => match game.yarn.last() {
    some(end) => are_joined(gold, end, to)
    none => not gold.any(ribbon => ribbon.touches(to))
  })

  winning = pointed.map(to => Turn { to }).filter(turn => {
    var next = copy game
    next.step(turn.to) and favorite(next) == game.mover()
  })

  if winning.is_empty() or winning.has(hinted) { [hinted] } else { winning }
}

fn marks_of(game: Game, altered: Fit?, to: Spot?) -> List<Text> {
  var traces = List<Text>(), badges = List<Text>()
  if altered is some(fit) {
    traces.push(spelled([fit]))
    badges.push(if game.fits.has(fit) { "snip" } else { "sew" })
  }

  if to is some(spot) {
    if game.yarn.last() is some(end) and Fit.between(end, spot) is some(fit) {
      traces.push(spelled([fit]))
    }

    badges.push(title_of(spot))
  }

  traces + badges
}

test "every page of a lesson is drawn in full, on every pattern" {
  set_time_limit(240s)
  tab = open_for_two()
  tab.resize(each(1280, 390), 800)
  var rng = random.new(1), all_gold = List<Fit>(), slips = 0
  for pattern in Pattern.all {
    click_all(tab, ["Patterns", pattern.title])
    var game = Game(pattern.cardigan()), positions = List<Game>()
    loop {
      positions.push(copy game)
      if game.winner() is not none { break }
      move_at_random(tab, edit game, edit rng)
    }

    tab.click("Reveal the hidden pairing")
    expect tab.count(css(".bead")) == positions.size
    for at, position in positions {
      tab.click("Position {at + 1}")
      gold = drawn(tab, ".gold")
      expect_position(tab, position)
      expect_a_largest_pairing(tab, position, gold)
      expect tab.count(css(".bead.{favorite(position).name}[aria-current]")) == 1
      expect_a_readable_bead(tab, position, positions.get(at + 1))
      slips += Int(expect_any_slip_marked(tab, position, positions.get(at + 1)))
      all_gold.append(gold)
    }
  }

  expect slips >= 8

  // The matches would say nothing of a spot that no ribbon went to. If a change to the patterns
  // leaves one out, try another seed.
  for spot in every_spot { expect all_gold.any(ribbon => ribbon.touches(spot)) }
}

fn unpin_all(tab: BrowserTab) {
  tab.click("Pin ribbons")
  if tab.is_enabled("Clear") { tab.click("Clear") }
  tab.click("Done")
}

// Returns how many of the pinned ribbons gave way.
fn expect_built_on(tab: BrowserTab, game: Game, gold: [Fit], pinned: [Fit]) -> Int {
  var allowed = left_of(game)
  if game.yarn.last() is some(end) {
    elsewhere = allowed.filter(fit => not fit.touches(end))
    if most_pairs(elsewhere, 0, []) == gold.size { allowed = elsewhere }
    told = moral_told(tab)
    expect told.contains(match gold.first_where(ribbon => ribbon.touches(end)) {
      some(ribbon) => "the ribbon to {name_of(ribbon.across_from(end))} wins"
      none => "{title_of(end)} is left over"
    })
  }

  yours = gold.filter(ribbon => pinned.has(ribbon))
  expect gold.all(ribbon => allowed.has(ribbon))
  expect (gold.size, yours.size) == most_pinned(allowed, pinned, 0, [])
  expect bowed(tab) == spelled(yours)
  ends = game.spots().filter(spot => yours.any(ribbon => ribbon.touches(spot)))
  expect told_as_yours(tab) == ends.map(tag_of)
  counts = "You had pinned {pinned.size} of a possible {gold.size}. {yours.size} of the gold "
  expect tab.texts(css(".lesson .credit")).map(told => told.starts_with(counts))
    == List.filled(Int(not pinned.is_empty()), true)
  pinned.size - yours.size
}

test "each page's gold is built on its own ribbons, and looking through them changes nothing" {
  set_time_limit(240s)
  tab = open_for_two()
  var rng = random.new(2), stayed = 0, gave_way = 0
  for pattern in [Pattern.first_fitting, Pattern.tight_knit, Pattern.the_kraken] {
    click_all(tab, ["Patterns", pattern.title])
    var game = Game(pattern.cardigan()), pinned = List<Fit>(), stood = List<(Game, List<Fit>)>()
    while game.winner() is none {
      pinned = random_ribbons(edit rng, left_of(game), rng.between(0, 8))
      unpin_all(tab)
      pin(tab, spelled(pinned))
      tab.click("Done")
      stood.push((copy game, copy pinned))
      move_at_random(tab, edit game, edit rng)
    }

    stood.push((copy game, pinned.filter(ribbon => left_of(game).has(ribbon))))
    before = tab.stored(:local, "match")
    tab.click("Reveal the hidden pairing")
    for at, (position, pinned_there) in stood {
      tab.click("Position {at + 1}")
      tab.fire_event("Arm 1", "click")
      tab.fire_event("Stripes", "click")
      tab.press("escape")
      gold = drawn(tab, ".gold")
      expect_a_largest_pairing(tab, position, gold)
      lost = expect_built_on(tab, position, gold, pinned_there)
      (stayed, gave_way) = (stayed + pinned_there.size - lost, gave_way + lost)
      expect_a_readable_bead(tab, position, stood.get(at + 1)?.0)
      _ = expect_any_slip_marked(tab, position, stood.get(at + 1)?.0)
    }

    expect tab.stored(:local, "match") == before
    click_all(tab, ["Position 1", "Play on from here"])
    expect reading.pinned(tab) == spelled(stood[0].1)
    unpin_all(tab)
  }

  expect stayed >= 30 and gave_way >= 5
}
