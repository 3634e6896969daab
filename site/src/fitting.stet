// The match that's being played.
import ./draft { Draft }
import ./rules/fits { Spot }
import ./rules/game { Game }
import ./rules/patterns { Pattern }
import ./words

pub var game = Game(Pattern.first_fitting.cardigan())

// The alteration that's being chosen, if one is.
pub var altering: Draft? = none

// Why the last choice was refused, until something else happens.
pub var refusal: Text? = none

pub live winner = @game.winner()
pub live is_players_turn = @winner is none
pub live is_stuck = @game.steps().is_empty()
pub live may_alter = @is_players_turn and @game.has_alteration(@game.mover())

// The spots that the player could choose now.
pub live choices = @game.spots().filter(
  spot => @is_players_turn and match @altering {
    some(so_far) => so_far.can_pick(@game, spot) and so_far.lacks(spot.side())
    none => @game.steps().has(spot)
  }
)

pub fn choose(spot: Spot) {
  if not @is_players_turn { return }
  if @altering is some(so_far) {
    pick_end(so_far, spot)
  } else if @game.step(spot) {
    begin_afresh()
  } else {
    @refusal = words.why_not_step(@game, spot)
  }
}

fn pick_end(so_far: Draft, spot: Spot) {
  if so_far.can_pick(@game, spot) {
    @altering = so_far.picking(spot)
    @refusal = none
  } else {
    @refusal = words.why_not_pick(@game, spot)
  }
}

pub fn start_altering() {
  @refusal = none
  if @may_alter { @altering = Draft {} }
}

pub fn finish_altering() {
  if @altering?.fit() is some(fit) and @game.alter(fit) { begin_afresh() }
}

// Drops whatever the player was in the middle of. One who's stuck is handed the needle.
pub fn begin_afresh() {
  @refusal = none
  @altering = none
  if @may_alter and @is_stuck and @game.yarn.last() is some(end) {
    @altering = Draft {}.picking(end)
  }
}
