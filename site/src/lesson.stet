// The lesson after a match, which has a page for each position.
import ./knits { name_of, title_of }
import ./matches { Match }
import ./rules/crowds { Crowd, crowd_of, is_crowd_of }
import ./rules/fits { Side, Spot, arm_count }
import ./rules/forcing { is_winning, plain_winner, sure_winner }
import ./rules/foresight { favorite, winning_turn }
import ./rules/game { Game }
import ./rules/moves { Move }
import ./rules/revealing { Revealed, points_to }
import ./rules/turns { Turn }

pub data LessonPage {
  revealed: Revealed,
  // Who would win from here with perfect play, alterations included.
  favorite: Side,
  // What the mover did. The last page has none.
  made: Move?,
  // If that gave away a win, a turn that would have kept it.
  remedy: Turn?,
}

// The page shows this position and the move that was made there, and its bead the tailor who can
// force a win. It marks a slip just where the mover gave a win away, and then names a turn that
// would have kept it, and that doesn't go against the gold.
pub spec fn is_true_of(page: LessonPage, positions: [Game], at: Int) -> Bool {
  game = positions.get(at) else return false
  has_slipped = sure_winner(game) == game.mover()
    and positions.get(at + 1) is some(next)
    and sure_winner(next) != game.mover()
  has_its_move = if positions.get(at + 1) is some(next) {
    page.made is some(move) and if next.follows(game) { move.made_in(game) == next }
  } else {
    page.made is none
  }

  page.revealed.game == game
    and has_its_move
    and page.favorite == sure_winner(game)
    and if page.remedy is some(turn) {
      has_slipped and is_winning(game, turn) and heeds_the_gold(page.revealed, turn)
    } else {
      not has_slipped
    }
}

// If any step that the gold points to keeps the win, the turn is such a step, and alters nothing.
spec fn heeds_the_gold(revealed: Revealed, turn: Turn) -> Bool {
  (game, gold) = (revealed.game, revealed.gold)
  if any to: Spot { points_to(game, gold, to) and is_winning(game, Turn { to }) } {
    turn.alteration is none and points_to(game, gold, turn.to)
  } else {
    true
  }
}

pub fn pages_for(played: Match) -> List<LessonPage> {
  claim result.size == played.history.size + 1
  claim every at, page in result { is_true_of(page, played.history + [played.game], at) }

  // Each page is built on the ribbons of its own position.
  claim every at, page in result { page.revealed.pinned == played.record.ribbons[at] }

  // Its gold prefers the step that was made there, unless that was a slip.
  claim every page in result {
    if page.remedy is none and page.made is some(:step(to)) { page.revealed.prefers(to) }
  }

  positions = played.history + [played.game]
  favorites = positions.map(favorite)
  var pages = List<LessonPage>()
  for at, game in positions {
    invariant pages.size == at and every done, page in pages { is_true_of(page, positions, done) }

    next: read Game? = positions.get(at + 1)
    is_slip = favorites[at] == game.mover() and favorites.get(at + 1) == game.mover().other()
    hinted = if is_slip { winning_turn(game) } else { none }
    step_to_explain = if hinted is some(turn) {
      some(turn.to)
    } else {
      next?.yarn.get(game.yarn.size)
    }

    revealed = Revealed(game, played.record.ribbons[at], step_to_explain)
    pages.push(LessonPage {
      revealed,
      favorite: favorites[at],
      made: next.map(later => Move.between(game, later)),
      remedy: hinted.map(turn => remedy_for(revealed, turn)),
    })
  }

  pages
}

// The gold follows the hint's step if it can, but pinned ribbons may have led it to another. If the
// hint has to alter a fit, no step would do.
fn remedy_for(revealed: Revealed, hinted: Turn) -> Turn {
  spec game = revealed.game
  proved require is_winning(game, hinted)
  proved require hinted.alteration is none or every to: Spot { not is_winning(game, Turn { to }) }
  claim is_winning(game, result) and heeds_the_gold(revealed, result)

  pointed = revealed.pointed_steps()
  if hinted.alteration is not none or pointed.has(hinted.to) { return hinted }
  winning_turn(revealed.game, favored: pointed) else panic("the hint's turn wins")
}

// Why the page's pairing is no larger.
pub fn LessonPage.crowd(self) -> Crowd {
  claim is_crowd_of(@revealed.game, result)
  claim result.going_without() == crowds.arms_left(@revealed.game).size - @revealed.gold.size

  crowd_of(@revealed.game)
}

// How large the pairing is.
pub fn measure(revealed: Revealed) -> Text {
  size = revealed.gold.size
  if revealed.game.yarn.is_empty() {
    how_many = if size == arm_count { "All" } else { "At most" }
    return "{how_many} {size} arms can wear a sleeve at once, as the gold ribbons show."
  }

  if size == 0 { return "Nothing that's left can be paired." }
  "The largest pairing of what's left has {size.with_noun("pair", "pairs")}."
}

// How much of the pairing the player had found.
pub fn credit(revealed: Revealed) -> Text {
  yours = revealed.pinned_gold().size
  "You had pinned {revealed.pinned.size} of a possible {revealed.gold.size}. "
    + "{yours} of the gold ribbons {if yours == 1 { "is" } else { "are" }} yours."
}

// What the pairing says about the position, as long as the fits stay as they are.
pub fn moral(revealed: Revealed) -> Text {
  end = revealed.game.yarn.last() else return opening_moral(revealed)
  if revealed.partner_of_end() is some(to) {
    return "It can't do without {name_of(end)}, so the ribbon to {name_of(to)} wins on these fits."
  }

  if revealed.game.steps().is_empty() { return "{title_of(end)} is left over, with no fit at all." }
  "{title_of(end)} is left over, so wherever the yarn goes, a ribbon has the answer."
}

fn opening_moral(revealed: Revealed) -> Text {
  if revealed.gold.size == arm_count {
    "So wherever the yarn begins, the sleeves can keep answering along a ribbon."
  } else {
    "Begin at an arm that's left over, and every sleeve after it has a ribbon to answer along."
  }
}

// Whether the tailor that the pairing favors would lose even so, to an alteration.
pub fn LessonPage.is_upset(self) -> Bool {
  claim result == (@favorite != plain_winner(@revealed.game))

  game = @revealed.game
  mover_leads = if game.yarn.is_empty() {
    proof forcing.the_opening_is_won_by_a_spare_arm(game, @revealed.gold)
    @revealed.gold.size < arm_count
  } else {
    @revealed.partner_of_end() is not none
  }

  mover_leads != (@favorite == game.mover())
}

// How the tailor would win even so, if it's their turn. A slip has already named the way.
pub fn LessonPage.upsetting_turn(self) -> Turn? {
  spec game = @revealed.game
  claim (result is not none)
    == (@is_upset() and sure_winner(game) == game.mover() and @remedy is none)
  claim if result is some(turn) { is_winning(game, turn) }

  if @is_upset() and @remedy is none { winning_turn(@revealed.game) } else { none }
}
