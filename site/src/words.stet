// What the page says during a match.
import ./knits { name_of, title_of }
import ./rules/fits { Side, Spot }
import ./rules/game { Game }

pub table one_of(side: Side) -> Str {
  :arms    => "an arm"
  :sleeves => "a sleeve"
}

pub fn instruction(game: Game) -> Text {
  end = game.yarn.last() else return "Choose any arm to cast on."
  "Choose {one_of(game.mover())} that fits {name_of(end)}."
}

pub fn why_not_step(game: Game, spot: Spot) -> Text {
  end = game.yarn.last() else return "The yarn has to begin at an arm."
  if game.yarn.has(spot) { return "The yarn has already visited {name_of(spot)}." }
  if spot.side() != game.mover() { return "The yarn has to go to {one_of(game.mover())} next." }
  "{title_of(spot)} doesn't fit {name_of(end)}."
}

const small_talk: List<Text> = [
  "Take your time. I have all tide.",
  "Ooh. That tickles.",
  "Is it meant to itch?",
  "They don't match, but nor do I.",
  "I only came in for a scarf.",
  "Two of my hearts like it.",
  "Do stripes make me look long?",
  "I've lost count of me.",
  "Every arm! I'm so warm.",
]

// What the octopus has to say about it all.
pub fn remark(game: Game) -> Text { small_talk[game.yarn.size / 2] }

// What the lines at a spot show, for someone who can't see them.
pub fn description(game: Game, spot: Spot) -> Text {
  if game.has_passed(spot) { return "Visited" }
  lines = game.fits.filter(fit => fit.touches(spot) and game.is_in_play(fit))
  if lines.is_empty() { return "No fits left" }
  "Fits {lines.map(fit => name_of(fit.across_from(spot))).join(", ")}"
}
