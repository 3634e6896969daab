// What the player is doing in this position, and what each of their choices does. None of it is
// saved.
import ./draft { Draft }
import ./fitting
import ./hints { Hint, hint_for }
import ./kept
import ./lesson/pages { pages_for }
import ./mode { Mode }
import ./rules/checking { Verdict }
import ./rules/fits { Fit, Spot }
import ./words

// The mode that the player has gone into, until they leave it or the position changes.
var entered: Mode? = none

pub live mode = @entered else resting_mode()

// Why the last choice was refused, until something else happens.
pub var refusal: Text? = none

// What the octopus advised in this position, if it was asked.
pub var hint: Hint? = none

pub live is_stuck = fitting.game.steps().is_empty()
pub live may_alter = fitting.is_players_turn and fitting.game.has_alteration(fitting.game.mover())

// A player who's stuck is handed the needle.
fn resting_mode() -> Mode {
  if fitting.winner is not none { return :finished }
  if not fitting.is_players_turn { return :waiting_for_rival }
  if @is_stuck { :altering(Draft(fitting.game)) } else { :stepping }
}

// With none, the player goes back to the mode that the position calls for.
fn enter(next: Mode?) {
  @entered = next
  @refusal = none
}

// Done, Cancel and Escape all leave pinning or altering. None of them closes the lesson.
pub fn back_to_play() {
  if @mode is not :in_lesson(_) { enter(none) }
}

// Puts away all that belonged to the last position.
pub fn meet_new_position() {
  @hint = none
  enter(none)
}

pub fn choose(spot: Spot) {
  match @mode {
    :stepping => step(spot)
    :altering(so_far) => pick_alteration_end(so_far, spot)
    :pinning(so_far, verdict) => pick_ribbon_end(so_far.picking(spot), verdict)
    :waiting_for_rival | :finished | :in_lesson(_) => {}
  }
}

fn step(to: Spot) {
  var next = copy fitting.game
  if next.step(to) {
    fitting.advance(next)
  } else {
    @refusal = words.why_not_step(fitting.game, to)
  }
}

pub fn start_altering() {
  if @may_alter { enter(:altering(Draft(fitting.game))) }
}

fn pick_alteration_end(so_far: Draft, spot: Spot) {
  if so_far.can_pick(fitting.game, spot) {
    enter(:altering(so_far.picking(spot)))
  } else {
    @refusal = words.why_not_pick(fitting.game, spot)
  }
}

pub fn finish_altering() {
  if @mode.proposal() is some(fit) { alter(fit) }
}

fn alter(fit: Fit) {
  var next = copy fitting.game
  if not next.alter(fit) { panic("only an alteration that's allowed can be picked") }
  fitting.advance(next)
}

// Pinning, with neither end picked.
fn between_pairs(verdict: Verdict? = none) -> Mode { :pinning(Draft {}, verdict) }

pub fn start_pinning() {
  if fitting.is_players_turn { enter(between_pairs()) }
}

// A pair lets both of its ends go, even if it's refused. The verdict stays until the ribbons
// change.
fn pick_ribbon_end(picked: Draft, verdict: Verdict?) {
  pair = picked.fit() else return enter(:pinning(picked, verdict))
  if fitting.choose_pair(pair) { return enter(between_pairs()) }
  enter(between_pairs(verdict: verdict))
  @refusal = words.why_not_pin(fitting.game, pair)
}

pub fn unpin_all() {
  fitting.unpin_all()
  enter(between_pairs())
}

pub fn check_ribbons() {
  fitting.note_help()
  enter(between_pairs(verdict: fitting.current.verdict()))
}

pub fn swap_along_chain() {
  fitting.swap()
  enter(between_pairs())
}

pub fn ask_for_hint() {
  back_to_play()
  fitting.note_help()
  @hint = hint_for(fitting.game, fitting.history)
}

pub live lesson_pages = if fitting.winner is none { [] } else { pages_for(fitting.current) }

pub fn open_lesson_at(index: Int) {
  claim identical(fitting.current, old fitting.current)
  claim never uses kept.save

  if 0 <= index < @lesson_pages.size { enter(:in_lesson(index)) }
}
