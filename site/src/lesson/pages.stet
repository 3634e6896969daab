// The lesson after a match, which has a page for each position.
import ../matches { Match }
import ../rules/crowds { Crowd, crowd_of, is_crowd_of }
import ../rules/fits { Fit, Side, Spot, arm_count }
import ../rules/forcing { is_winning, plain_winner, sure_winner }
import ../rules/foresight { favorite, winning_turn }
import ../rules/game { Game }
import ../rules/moves { Move }
import ../rules/pins { may_pin }
import ../rules/revealing { Revealed, points_to }
import ../rules/turns { Turn }

pub data LessonPage {
  revealed: Revealed,
  // Who would win from here with perfect play, alterations included.
  favorite: Side,
  // What the mover did. The last page has none.
  made: Move?,
  // If that gave away a win, a turn that would have kept it.
  remedy: Turn?,
}

// The page shows this position and the move that was made there, and its bead the tailor who can
// force a win. It marks a slip just where the mover gave a win away, and then names a turn that
// would have kept it, and that doesn't go against the gold.
pub spec fn is_true_of(page: LessonPage, positions: [Game], at: Int) -> Bool {
  game = positions.get(at) else return false
  has_slipped = sure_winner(game) == game.mover()
    and positions.get(at + 1) is some(next)
    and sure_winner(next) != game.mover()
  has_its_move = if positions.get(at + 1) is some(next) {
    page.made is some(move) and if next.follows(game) { move.made_in(game) == next }
  } else {
    page.made is none
  }

  page.revealed.game == game
    and has_its_move
    and page.favorite == sure_winner(game)
    and if page.remedy is some(turn) {
      has_slipped and is_winning(game, turn) and heeds_the_gold(page.revealed, turn)
    } else {
      not has_slipped
    }
}

// If any step that the gold points to keeps the win, the turn is such a step, and alters nothing.
spec fn heeds_the_gold(revealed: Revealed, turn: Turn) -> Bool {
  (game, gold) = (revealed.game, revealed.gold)
  if any to: Spot { points_to(game, gold, to) and is_winning(game, Turn { to }) } {
    turn.alteration is none and points_to(game, gold, turn.to)
  } else {
    true
  }
}

pub fn pages_for(played: Match) -> List<LessonPage> {
  claim result.size == played.history.size + 1
  claim every at, page in result { is_true_of(page, played.history + [played.game], at) }

  // Each page is built on the ribbons of its own position.
  claim every at, page in result { page.revealed.pinned == played.record.ribbons[at] }

  // Its gold prefers the step that was made there, unless that was a slip.
  claim every page in result {
    if page.remedy is none and page.made is some(:step(to)) { page.revealed.prefers(to) }
  }

  positions = played.history + [played.game]
  favorites = positions.map(favorite)
  var pages = List<LessonPage>()
  for at, pinned in played.record.ribbons {
    invariant pages.size == at and every done, page in pages { is_true_of(page, positions, done) }

    pages.push(page_at(positions, favorites, at, pinned))
  }

  pages
}

// `favorites` has the tailor who can force a win in each position.
fn page_at(positions: [Game], favorites: [Side], at: Int, pinned: [Fit]) -> LessonPage {
  proved require 0 <= at < positions.size and may_pin(positions[at], pinned)
  proved require favorites.size == positions.size
  proved require every index, game in positions { favorites[index] == sure_winner(game) }
  claim is_true_of(result, positions, at) and result.revealed.pinned == pinned
  claim if result.remedy is none and result.made is some(:step(to)) { result.revealed.prefers(to) }

  game = positions[at]
  next: read Game? = positions.get(at + 1)
  made = next.map(later => Move.between(game, later))
  missed = missed_turn(game, favorites[at], favorites.get(at + 1))
  revealed = Revealed(game, pinned, step_to_explain(made, missed))
  remedy = missed.map(turn => remedy_for(revealed, turn))
  LessonPage { revealed, favorite: favorites[at], made, remedy }
}

// A slip is a move that hands the mover's win to the other tailor. At one, this is the turn that a
// hint would have named.
fn missed_turn(game: Game, favorite_before: Side, favorite_after: Side?) -> Turn? {
  is_slip = favorite_before == game.mover() and favorite_after == game.mover().other()
  if is_slip { winning_turn(game) } else { none }
}

// The step that the gold should point to, if it can.
table step_to_explain(made: Move?, missed: Turn?) -> Spot? {
  _               | some(turn) => turn.to
  some(:step(to)) | none       => to
  _               | none       => none
}

// The gold follows the hint's step if it can, but pinned ribbons may have led it to another. If the
// hint has to alter a fit, no step would do.
fn remedy_for(revealed: Revealed, hinted: Turn) -> Turn {
  spec game = revealed.game
  proved require is_winning(game, hinted)
  proved require hinted.alteration is none or every to: Spot { not is_winning(game, Turn { to }) }
  claim is_winning(game, result) and heeds_the_gold(revealed, result)

  pointed = revealed.pointed_steps()
  if hinted.alteration is not none or pointed.has(hinted.to) { return hinted }
  winning_turn(revealed.game, favored: pointed) else panic("the hint's turn wins")
}

// Why the page's pairing is no larger.
pub fn LessonPage.crowd(self) -> Crowd {
  claim is_crowd_of(@revealed.game, result)
  claim result.going_without() == crowds.arms_left(@revealed.game).size - @revealed.gold.size

  crowd_of(@revealed.game)
}

// Whether the tailor that the pairing favors would lose even so, to an alteration.
pub fn LessonPage.is_upset(self) -> Bool {
  claim result == (@favorite != plain_winner(@revealed.game))

  game = @revealed.game
  mover_leads = if game.yarn.is_empty() {
    proof forcing.the_opening_is_won_by_a_spare_arm(game, @revealed.gold)
    @revealed.gold.size < arm_count
  } else {
    @revealed.partner_of_end() is not none
  }

  mover_leads != (@favorite == game.mover())
}

// How the tailor would win even so, if it's their turn. A slip has already named the way.
pub fn LessonPage.upsetting_turn(self) -> Turn? {
  spec game = @revealed.game
  claim (result is not none)
    == (@is_upset() and sure_winner(game) == game.mover() and @remedy is none)
  claim if result is some(turn) { is_winning(game, turn) }

  if @is_upset() and @remedy is none { winning_turn(@revealed.game) } else { none }
}
