// All of the lesson's sentences, in the order that a page gives them.
import ../knits { name_of, title_of }
import ../rules/crowds { Crowd, arms_left }
import ../rules/fits { Spot, arm_count }
import ../rules/game { Game }
import ../rules/pairing { partner }
import ../rules/revealing { Revealed }
import ../rules/turns { Turn }
import ../words
import ./pages { LessonPage }

// What the octopus has to say, with the whole pairing on.
pub fn remark(game: Game) -> Text {
  if game.yarn.is_empty() { "So that's how it goes on!" } else { "Follow the gold, I suppose." }
}

// What the gold at a spot shows, for someone who can't see it.
pub fn description(revealed: Revealed, spot: Spot) -> Text {
  other = partner(revealed.gold, spot) else return words.fits_at(revealed.game, spot)
  whose = if partner(revealed.pinned_gold(), spot) == other { ". This ribbon is yours" } else { "" }
  "Paired with {name_of(other)}{whose}"
}

// What a page's bead shows, for someone who can't see it.
pub fn bead(page: LessonPage) -> Text {
  slipped = if page.remedy is none { "" } else { " A win slipped here." }
  "The {page.favorite.name} could force a win.{slipped}"
}

// How large the pairing is.
pub fn measure(revealed: Revealed) -> Text {
  size = revealed.gold.size
  if revealed.game.yarn.is_empty() {
    how_many = if size == arm_count { "All" } else { "At most" }
    return "{how_many} {size} arms can wear a sleeve at once, as the gold ribbons show."
  }

  if size == 0 { return "Nothing that's left can be paired." }
  "The largest pairing of what's left has {size.with_noun("pair", "pairs")}."
}

// What the pairing says about the position, as long as the fits stay as they are.
pub fn moral(revealed: Revealed) -> Text {
  end = revealed.game.yarn.last() else return opening_moral(revealed)
  if revealed.partner_of_end() is some(to) {
    return "It can't do without {name_of(end)}, so the ribbon to {name_of(to)} wins on these fits."
  }

  if revealed.game.steps().is_empty() { return "{title_of(end)} is left over, with no fit at all." }
  "{title_of(end)} is left over, so wherever the yarn goes, a ribbon has the answer."
}

fn opening_moral(revealed: Revealed) -> Text {
  if revealed.gold.size == arm_count {
    "So wherever the yarn begins, the sleeves can keep answering along a ribbon."
  } else {
    "Begin at an arm that's left over, and every sleeve after it has a ribbon to answer along."
  }
}

// The lesson gives Check's reason, but it also has a page for when all eight arms are dressed.
pub fn reason_for_size(game: Game, crowd: Crowd) -> Text {
  if arms_left(game).is_empty() { return "No pairing is larger: no arm is left." }
  words.why_none_is_larger(crowd)
}

// How much of the pairing the player had found.
pub fn credit(revealed: Revealed) -> Text {
  yours = revealed.pinned_gold().size
  "You had pinned {revealed.pinned.size} of a possible {revealed.gold.size}. "
    + "{yours} of the gold ribbons {if yours == 1 { "is" } else { "are" }} yours."
}

// Why the gold doesn't settle the match, on a page where it doesn't.
pub fn upset(page: LessonPage) -> Text {
  told = "Even so, the {page.favorite.name} can force a win, since they still have an alteration."
  turn = page.upsetting_turn() else return told
  "{told} One way is to {words.advice(page.revealed.game, turn)}."
}

// What the mover did in this position.
pub fn move_made(page: LessonPage, tailor: Str) -> Text {
  match page.made {
    some(:step(to)) => "{tailor} chose {name_of(to)}."
    some(:alter(fit)) => "{tailor} {words.deed(page.revealed.game.alteration_of(fit))}."
    none => "{tailor} had nowhere to go."
  }
}

pub const slip = "That let the win slip."

pub fn remedy(game: Game, turn: Turn) -> Text {
  "The way to keep it was to {words.advice(game, turn)}."
}
