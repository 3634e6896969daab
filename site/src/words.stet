// What the page says during a match. The lesson's words are in lesson/sentences.stet.
import ./draft { Draft }
import ./hints { Hint }
import ./knits { ends_of, name_of, title_of }
import ./rules/checking { Verdict }
import ./rules/crowds { Crowd }
import ./rules/fits { Fit, Side, Spot, arm_count }
import ./rules/game { Alteration, Game }
import ./rules/pairing { partner }
import ./rules/turns { Turn }

pub table one_of(side: Side) -> Str {
  :arms    => "an arm"
  :sleeves => "a sleeve"
}

pub fn instruction(game: Game) -> Text {
  end = game.yarn.last() else return "Choose any arm to begin the yarn."
  "Choose {one_of(game.mover())} that fits {name_of(end)}."
}

pub fn why_not_step(game: Game, spot: Spot) -> Text {
  end = game.yarn.last() else return "The yarn has to begin at an arm."
  if game.yarn.has(spot) { return "The yarn has already visited {name_of(spot)}." }
  if spot.side() != game.mover() { return "The yarn has to go to {one_of(game.mover())} next." }
  "{title_of(spot)} doesn't fit {name_of(end)}."
}

// Why a match that's over has ended.
pub fn ending(game: Game) -> Text {
  if game.worn().size == arm_count {
    return "All eight arms are dressed, so there's none left to choose."
  }

  end = game.yarn.last() else panic("a match can't end before its first step")
  "{title_of(end)} has no fit left, and the alteration that could have sewn one is spent."
}

pub fn altering_instruction(game: Game, so_far: Draft) -> Text {
  if so_far.fit() is some(fit) {
    return match game.change_for(fit) {
      :sew => "Sew a new fit between {ends_of(fit)}?"
      :snip => "Snip the fit between {ends_of(fit)}?"
    }
  }

  if game.steps().is_empty() and game.yarn.last() is some(end) {
    return "{title_of(end)} has no fit left, but you can sew one. Pick {one_of(game.mover())}."
  }

  if so_far.arm is not none { return "Now pick a sleeve." }
  if so_far.sleeve is not none { return "Now pick an arm." }
  "Pick an arm and a sleeve, to sew a fit between them or snip the one that's there."
}

pub fn why_not_pick(game: Game, spot: Spot) -> Text {
  if game.has_passed(spot) {
    return "The yarn has passed {name_of(spot)}, so it can't be altered."
  }

  if game.steps().is_empty() {
    return "Your new fit has to start where the yarn ends. Pick {one_of(game.mover())}."
  }

  "That's your only fit, and you still have to take a step."
}

pub fn pinning_instruction(game: Game, so_far: Draft) -> Text {
  first = game.spots().first_where(spot => so_far.has(spot))
    else return "Pick an arm and a sleeve, to pin a ribbon along their fit or take one off."
  if game.has_passed(first) { return too_late_to_pin(first) }
  "Now pick {one_of(first.side().other())} that fits {name_of(first)}."
}

pub fn why_not_pin(game: Game, pair: Fit) -> Text {
  (arm, sleeve) = (Spot.arm(pair.arm), Spot.sleeve(pair.sleeve))
  if game.has_passed(arm) { return too_late_to_pin(arm) }
  if game.has_passed(sleeve) { return too_late_to_pin(sleeve) }
  "{title_of(arm)} doesn't fit {name_of(sleeve)}, so they can't be pinned."
}

fn too_late_to_pin(spot: Spot) -> Text {
  "The yarn has passed {name_of(spot)}, so it can't be pinned."
}

// Where each pinned ribbon runs, for someone who can't see them.
pub fn ribbon_ends(pinned: [Fit]) -> Text {
  pinned
    .sorted_by(ribbon => ribbon.arm)
    .map(ribbon => "{name_of(:arm(ribbon.arm))} to {name_of(:sleeve(ribbon.sleeve))}")
    .join(", ")
}

pub fn verdict(given: Verdict) -> Text {
  match given {
    :chain(links) => {
      stops = links.map(link => "{name_of(:arm(link.arm))}, {name_of(:sleeve(link.sleeve))}")
      "More could be paired, along this chain: {stops.join(", ")}."
    }
    :largest(crowd) => why_none_is_larger(crowd)
  }
}

const number_words: List<Text> = [
  "none", "one", "two", "three", "four", "five", "six", "seven", "eight",
]

pub fn why_none_is_larger(crowd: Crowd) -> Text {
  if crowd.arms.is_empty() {
    return "No pairing is larger: every arm that's left has a ribbon."
  }

  numbers = listed(crowd.arms.map(arm => "{arm + 1}"))
  arms_fit = if crowd.arms.size == 1 { "arm {numbers} fits" } else { "arms {numbers} fit" }
  sleeves = if crowd.sleeves.is_empty() {
    "no sleeve that's left"
  } else {
    "only {listed(crowd.sleeves.map(sleeve => name_of(:sleeve(sleeve))))}"
  }

  "No pairing is larger: {arms_fit} {sleeves}, so {number_words[crowd.going_without()]} must go without."
}

fn listed(names: [Text]) -> Text {
  last = names.size - 1
  if last == 0 { names[0] } else { "{names[..last].join(", ")} and {names[last]}" }
}

// An alteration, as it's told after its tailor's name.
pub fn deed(alteration: Alteration) -> Text {
  (arm, sleeve) = (name_of(:arm(alteration.fit.arm)), name_of(:sleeve(alteration.fit.sleeve)))
  match alteration.change {
    :sew => "sewed {arm} to {sleeve}"
    :snip => "snipped {arm} from {sleeve}"
  }
}

// A turn, as something to do.
pub fn advice(game: Game, turn: Turn) -> Text {
  step = "choose {name_of(turn.to)}"
  fit = turn.alteration else return step
  (arm, sleeve) = (name_of(:arm(fit.arm)), name_of(:sleeve(fit.sleeve)))
  match game.change_for(fit) {
    :sew => "sew {arm} to {sleeve}, then {step}"
    :snip => "snip {arm} from {sleeve}, then {step}"
  }
}

pub fn hint(game: Game, given: Hint) -> Text {
  match given {
    :play(turn) => "The octopus whispers: {advice(game, turn)}."
    :unpick => "The octopus sees no sure win from here. Unpick, or hope for a slip."
    :hope => "The octopus sees no sure win from here. Play on, and hope for a slip."
  }
}

const small_talk: List<Text> = [
  "Take your time. I have all tide.",
  "Ooh. That tickles.",
  "Is it meant to itch?",
  "They don't match, but nor do I.",
  "I only came in for a scarf.",
  "Two of my hearts like it.",
  "Do stripes make me look long?",
  "I've lost count of me.",
  "Every arm! I'm so warm.",
]

// What the octopus has to say about it all.
pub fn remark(game: Game) -> Text {
  dressed = game.worn().size
  if game.winner() is not none and dressed < arm_count { return "{dressed} of 8. I'll take it!" }
  small_talk[dressed]
}

// What the lines at a spot show, for someone who can't see them.
pub fn description(game: Game, pinned: [Fit], spot: Spot) -> Text {
  ribbon = if partner(pinned, spot) is some(other) { "Pinned to {name_of(other)}. " } else { "" }
  "{ribbon}{fits_at(game, spot)}"
}

pub fn fits_at(game: Game, spot: Spot) -> Text {
  if game.has_passed(spot) { return "Visited" }
  lines = game.fits.filter(fit => fit.touches(spot) and game.is_in_play(fit))
  if lines.is_empty() { return "No fits left" }
  "Fits {lines.map(fit => name_of(fit.across_from(spot))).join(", ")}"
}
