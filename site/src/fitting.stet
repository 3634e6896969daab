// This tab's match. Only this file can change it, and it hands each change to kept.stet.
import ./kept
import ./matches { Match, Origin }
import ./player
import ./rivals { Rival }
import ./rules/fits { Fit, Side }
import ./rules/foresight { favorite }
import ./rules/game { Game }
import ./rules/patterns { Pattern }
import ./tin

// This is read just once, so an open tab plays on whatever the others save.
var brought_back = kept.bring_back()

pub var current = @brought_back else kept.fresh()

// Whether this match stands in for one that couldn't be brought back, until a person has moved.
pub var is_stand_in = @brought_back is none

// Saving it means that the next visit isn't told of the same loss.
task save_stand_in {
  if @is_stand_in { kept.save(@current) }
}

pub live rival = @current.record.rival
pub live origin = @current.record.origin

// A cardigan from the rag bag has no pattern.
pub live pattern: Pattern? = if @origin is :pattern(chosen) { chosen } else { none }
pub live own_side = @pattern?.side else favorite(Game(@origin.cardigan()))

pub live game = @current.game

// The position before each step and each alteration so far.
pub live history = @current.history

// The ribbons that are pinned now.
pub live pinned: List<Fit> = @current.pinned()

pub live winner = @game.winner()
pub live is_players_turn = @winner is none and is_person(@game.mover())

// Where Unpick would go back to in `history`.
pub live last_choice = @history.find_last_where(position => is_person(position.mover()))

pub fn is_person(side: Side) -> Bool { side == @own_side or @rival == :friend }

pub fn tailor_name(side: Side) -> Text {
  if @rival == :friend {
    return if side == :arms { "The arm tailor" } else { "The sleeve tailor" }
  }

  if side == @own_side { "You" } else { @rival.title }
}

pub fn is_under_way() -> Bool {
  @winner is none and (@last_choice is not none or not @pinned.is_empty())
}

pub fn begin(new_origin: Origin, new_rival: Rival) {
  @current = Match(new_origin, new_rival)
  @is_stand_in = false
  note_new_position()
}

pub fn advance(take next: Game) {
  proved require next.follows(@current.game)

  if @is_players_turn { @is_stand_in = false }
  @current.advance(next)
  note_new_position()
  tin.award(@current)
}

// Plays on from one of the positions in `history`.
pub fn go_back_to(index: Int) {
  @current.go_back_to(index)
  note_new_position()
}

fn note_new_position() {
  kept.save(@current)
  player.meet_new_position()
}

pub fn note_help() {
  if @current.record.has_had_help { return }
  @current.note_help()
  kept.save(@current)
}

// Pins a pair, or unpins it. Returns false if it's refused.
pub fn choose_pair(pair: Fit) -> Bool {
  if not @current.choose_pair(pair) { return false }
  kept.save(@current)
  true
}

pub fn unpin_all() {
  @current.unpin_all()
  kept.save(@current)
}

pub fn swap() {
  @current.swap()
  kept.save(@current)
}
