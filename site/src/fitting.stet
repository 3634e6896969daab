// The match that's being played.
import ./draft { Draft }
import ./hints { Hint, hint_for }
import ./lesson { pages_for }
import ./rivals { Rival }
import ./rules/fits { Fit, Side, Spot }
import ./rules/foresight { favorite }
import ./rules/game { Game }
import ./rules/patterns { Pattern, from_rag_bag }
import ./tin { Matchup }
import ./words

// Long enough to watch the last strand being drawn.
const thinking_time = 1s

const seed_count = 1_000_000_000

pub var rival = tin.latest.rival

// A cardigan from the rag bag has no pattern.
pub var pattern: Pattern? = tin.latest.pattern
var cardigan = tin.latest.pattern.cardigan()
pub live own_side = @pattern?.side else favorite(Game(@cardigan))

pub var game = Game(@cardigan)

// The position before each step and each alteration so far.
pub var history: List<Game> = []

// Whether the player has had a hint or gone back in this match.
var has_had_help = false

// The alteration that's being chosen, if one is.
pub var altering: Draft? = none

// Why the last choice was refused, until something else happens.
pub var refusal: Text? = none

// What the octopus advised in this position, if it was asked.
pub var hint: Hint? = none

// The page of the lesson that's open, once the match is over.
pub var lesson_index: Int? = none

pub live winner = @game.winner()
pub live is_players_turn = @winner is none and is_person(@game.mover())
pub live is_stuck = @game.steps().is_empty()
pub live may_alter = @is_players_turn and @game.has_alteration(@game.mover())

pub live earns_button =
  @winner == @own_side and @rival != :friend and @pattern is not none and not @has_had_help

pub live lesson_pages = if @winner is none { [] } else { pages_for(@history + [@game]) }

// Where Unpick would go back to in `history`.
pub live last_choice = @history.find_last_where(position => is_person(position.mover()))

// The spots that the player could choose now.
pub live choices = @game.spots().filter(
  spot => @is_players_turn and match @altering {
    some(so_far) => so_far.can_pick(@game, spot) and so_far.lacks(spot.side())
    none => @game.steps().has(spot)
  }
)

pub fn is_person(side: Side) -> Bool { side == @own_side or @rival == :friend }

pub fn tailor_name(side: Side) -> Text {
  if @rival == :friend {
    return if side == :arms { "The arm tailor" } else { "The sleeve tailor" }
  }

  if side == @own_side { "You" } else { @rival.title }
}

pub fn challenge(new_rival: Rival) {
  @rival = new_rival
  start_over()
}

pub fn try_on(chosen: Pattern) {
  @pattern = chosen
  @cardigan = chosen.cardigan()
  start_over()
}

pub fn rummage() {
  @pattern = none
  @cardigan = from_rag_bag(Random.below(seed_count))
  start_over()
}

pub fn start_over() {
  tin.remember(Matchup { pattern: @pattern else tin.latest.pattern, rival: @rival })
  @has_had_help = false
  @history = []
  show(Game(@cardigan))
}

// An alteration is shown by itself for a moment. That restarts this task, which then steps.
task take_rivals_turn {
  run while @winner is none and not @is_players_turn
  restart on @game

  await sleep(thinking_time)
  advance(@rival.move(@game, Random.below(seed_count)) else panic("it's a rival's turn"))
}

fn step(to: Spot) {
  var next = copy @game
  if next.step(to) { advance(next) } else { @refusal = words.why_not_step(@game, to) }
}

fn alter(fit: Fit) {
  var next = copy @game
  if not next.alter(fit) { panic("only an alteration that's allowed can be picked") }
  advance(next)
}

fn advance(take next: Game) {
  @history.push(@game)
  show(next)
  if @earns_button and @pattern is some(won) {
    tin.add_button(Matchup { pattern: won, rival: @rival })
  }
}

fn show(take position: Game) {
  @game = position
  @hint = none
  @lesson_index = none
  begin_afresh()
}

// Plays on from one of the positions in `history`.
pub fn go_back_to(index: Int) {
  show(@history[index])
  @history.truncate(index)
  @has_had_help = true
}

pub fn open_lesson_at(index: Int) {
  if 0 <= index < @lesson_pages.size { @lesson_index = index }
}

pub fn ask_for_hint() {
  begin_afresh()
  @has_had_help = true
  @hint = hint_for(@game, @history)
}

pub fn choose(spot: Spot) {
  if not @is_players_turn { return }
  if @altering is some(so_far) { pick_end(so_far, spot) } else { step(spot) }
}

fn pick_end(so_far: Draft, spot: Spot) {
  if so_far.can_pick(@game, spot) {
    @altering = so_far.picking(spot)
    @refusal = none
  } else {
    @refusal = words.why_not_pick(@game, spot)
  }
}

pub fn start_altering() {
  @refusal = none
  if @may_alter { @altering = Draft(@game) }
}

pub fn finish_altering() {
  if @altering?.fit() is some(fit) { alter(fit) }
}

// Drops whatever the player was in the middle of. One who's stuck is handed the needle.
pub fn begin_afresh() {
  @refusal = none
  @altering = if @may_alter and @is_stuck { Draft(@game) } else { none }
}
