// The match that's being played.
import widgets/dialog
import ./draft { Draft }
import ./focus
import ./hints { Hint, hint_for }
import ./kept
import ./lesson { pages_for }
import ./matches { Match, Origin, seed_count }
import ./mode { Mode }
import ./rivals { Rival }
import ./rules/checking { Finding }
import ./rules/fits { Fit, Side, Spot }
import ./rules/foresight { favorite }
import ./rules/game { Game }
import ./rules/patterns { Pattern }
import ./tin { Matchup }
import ./words

// Long enough to watch the last strand being drawn.
const thinking_time = 1s

// This is read just once, so an open tab plays on whatever the others save.
var current = kept.bring_back() else kept.fresh()

// Whether this match stands in for one that couldn't be brought back, until a person has moved.
pub var is_stand_in = kept.bring_back() is none

// Saving it means that the next visit isn't told of the same loss.
task save_stand_in {
  if @is_stand_in { kept.save(@current) }
}

pub live rival = @current.record.rival
live origin = @current.record.origin

// A cardigan from the rag bag has no pattern.
pub live pattern: Pattern? = if @origin is :pattern(chosen) { chosen } else { none }
pub live own_side = @pattern?.side else favorite(Game(@origin.cardigan()))

pub live game = @current.game

// The position before each step and each alteration so far.
pub live history = @current.history

// The ribbons that are pinned now.
pub live ribbons: List<Fit> = @current.ribbons()

pub live winner = @game.winner()
pub live is_players_turn = @winner is none and is_person(@game.mover())
pub live is_stuck = @game.steps().is_empty()
pub live may_alter = @is_players_turn and @game.has_alteration(@game.mover())

// The mode that the player has gone into, until they leave it or the position changes.
var entered: Mode? = none

pub live mode = @entered else resting_mode()

// A player who's stuck is handed the needle.
fn resting_mode() -> Mode {
  if @winner is not none { return :finished }
  if not @is_players_turn { return :waiting_for_rival }
  if @is_stuck { :altering(Draft(@game)) } else { :stepping }
}

// Why the last choice was refused, until something else happens.
pub var refusal: Text? = none

// What the octopus advised in this position, if it was asked.
pub var hint: Hint? = none

pub live earns_button = @winner == @own_side
  and @rival != :friend
  and @pattern is not none
  and not @current.record.has_had_help

pub live lesson_pages = if @winner is none { [] } else { pages_for(@current) }

// Where Unpick would go back to in `history`.
pub live last_choice = @history.find_last_where(position => is_person(position.mover()))

pub fn is_person(side: Side) -> Bool { side == @own_side or @rival == :friend }

pub fn tailor_name(side: Side) -> Text {
  if @rival == :friend {
    return if side == :arms { "The arm tailor" } else { "The sleeve tailor" }
  }

  if side == @own_side { "You" } else { @rival.title }
}

pub fn challenge(new_rival: Rival) { ask_to_start(@origin, new_rival) }
pub fn try_on(chosen: Pattern) { ask_to_start(:pattern(chosen), @rival) }
pub fn rummage() { ask_to_start(:rag_bag(Random.below(seed_count)), @rival) }
pub fn start_over() { ask_to_start(@origin, @rival) }

fn is_under_way() -> Bool {
  @winner is none and (@last_choice is not none or not @ribbons.is_empty())
}

action ask_to_start(new_origin: Origin, new_rival: Rival) {
  skip if running

  if not is_under_way() { return start(new_origin, new_rival) }
  is_sure = await dialog.confirm(
    "Give up this match?",
    detail: "A new one would take its place for good.",
    accept: "Start a new match",
    decline: "Keep playing",
    is_destructive: true,
  )
  if is_sure { start(new_origin, new_rival) }
  focus.hand_on()
}

fn start(new_origin: Origin, new_rival: Rival) {
  @current = Match(new_origin, new_rival)
  @is_stand_in = false
  tin.remember(Matchup { pattern: @pattern else tin.latest.pattern, rival: @rival })
  note_change()
  Window.scroll("html", 0, 0)
}

// An alteration is shown by itself for a moment. That restarts this task, which then steps.
task take_rivals_turn {
  run while @winner is none and not @is_players_turn
  restart on @game

  await sleep(thinking_time)
  advance(@rival.move(@game, Random.below(seed_count)) else panic("it's a rival's turn"))
}

fn step(to: Spot) {
  var next = copy @game
  if next.step(to) { advance(next) } else { @refusal = words.why_not_step(@game, to) }
}

fn alter(fit: Fit) {
  var next = copy @game
  if not next.alter(fit) { panic("only an alteration that's allowed can be picked") }
  advance(next)
}

fn advance(take next: Game) {
  proved require next.follows(@current.game)

  if @is_players_turn { @is_stand_in = false }
  @current.advance(next)
  note_change()
  if @earns_button and @pattern is some(won) {
    tin.add_button(Matchup { pattern: won, rival: @rival })
  }
}

// Keeps the match, and puts away all that belonged to its last position.
fn note_change() {
  kept.save(@current)
  @hint = none
  enter(none)
}

// With none, the player goes back to the mode that the position calls for.
fn enter(next: Mode?) {
  @entered = next
  @refusal = none
}

// Done, Cancel and Escape all leave pinning or altering. None of them closes the lesson.
pub fn back_to_play() {
  if @mode is not :in_lesson(_) { enter(none) }
}

// Plays on from one of the positions in `history`.
pub fn go_back_to(index: Int) {
  @current.go_back_to(index)
  note_change()
}

pub fn open_lesson_at(index: Int) {
  claim identical(@current, old @current)
  claim never uses kept.save

  if 0 <= index < @lesson_pages.size { enter(:in_lesson(index)) }
}

pub fn ask_for_hint() {
  back_to_play()
  note_help()
  @hint = hint_for(@game, @history)
}

fn note_help() {
  if @current.record.has_had_help { return }
  @current.note_help()
  kept.save(@current)
}

pub fn choose(spot: Spot) {
  match @mode {
    :stepping => step(spot)
    :altering(so_far) => pick_alteration_end(so_far, spot)
    :pinning(so_far, finding) => pick_ribbon_end(so_far.picking(spot), finding)
    :waiting_for_rival | :finished | :in_lesson(_) => {}
  }
}

fn pick_alteration_end(so_far: Draft, spot: Spot) {
  if so_far.can_pick(@game, spot) {
    enter(:altering(so_far.picking(spot)))
  } else {
    @refusal = words.why_not_pick(@game, spot)
  }
}

pub fn start_altering() {
  if @may_alter { enter(:altering(Draft(@game))) }
}

pub fn finish_altering() {
  if @mode.proposal() is some(fit) { alter(fit) }
}

// Pinning, with neither end picked.
fn between_pairs(finding: Finding? = none) -> Mode { :pinning(Draft {}, finding) }

pub fn start_pinning() {
  if @is_players_turn { enter(between_pairs()) }
}

// A pair lets both of its ends go, even if it's refused. The verdict stays until the ribbons
// change.
fn pick_ribbon_end(picked: Draft, finding: Finding?) {
  pair = picked.fit() else return enter(:pinning(picked, finding))
  if @current.choose_pair(pair) { return note_new_ribbons() }
  enter(between_pairs(finding: finding))
  @refusal = words.why_not_pin(@game, pair)
}

pub fn unpin_all() {
  @current.unpin_all()
  note_new_ribbons()
}

pub fn check_ribbons() {
  note_help()
  enter(between_pairs(finding: @current.finding()))
}

pub fn swap_along_chain() {
  @current.swap()
  note_new_ribbons()
}

fn note_new_ribbons() {
  kept.save(@current)
  enter(between_pairs())
}
