// The pairing that the lesson reveals for a position.
import ./fits { Fit, Spot, may_step }
import ./game { Game, fits_in_play, in_play }
import ./pairing { is_largest, is_pairing, largest_size, partner }
import ./pinned_pairing { has_most_pinned, pinned_count, largest_built_on }
import ./pins { may_pin }
import ./strategy { can_win, free }

part proofs/revealing

// The lesson draws nothing but these, and only this file can make one. `gold` is the pairing
// that it shows, and `pinned` has the player's ribbons, as they last stood in this position.
pub type Revealed {
  pub readonly game: Game,
  pub readonly gold: List<Fit>,
  pub readonly pinned: List<Fit>,
}
  // No pairing of the spots that are still in play is larger.
  claim is_largest(in_play(@game), @gold)
  // It uses the yarn's end just when the mover would win on these fits.
  claim if @game.yarn.last() is some(end) {
    can_win(@game.fits, @game.yarn) == any pair in @gold { pair.touches(end) }
  }
  // No pairing that keeps those two rules has more of the player's ribbons.
  claim every other: List<Fit> {
    if could_reveal(@game, other) { pinned_count(other, @pinned) <= pinned_count(@gold, @pinned) }
  }
  claim may_pin(@game, @pinned)

// The pairing is a largest one, and the yarn's end has a pair just when the mover would win.
pub spec fn could_reveal(game: Game, pairs: [Fit]) -> Bool {
  is_largest(in_play(game), pairs)
    and if game.yarn.last() is some(end) {
      can_win(game.fits, game.yarn) == any pair in pairs { pair.touches(end) }
    }
}

// A pairing points along the pair at the yarn's end or, before the yarn begins, to any arm that it
// leaves over.
pub spec fn points_to(game: Game, pairs: [Fit], to: Spot) -> Bool {
  if game.yarn.last() is some(end) {
    to != end and any pair in pairs { pair.touches(end) and pair.touches(to) }
  } else {
    to is :arm(_) and every pair in pairs { not pair.touches(to) }
  }
}

// The gold points to this step, unless that would cost a pair or a pinned ribbon, or would pair a
// yarn's end that can be left over.
pub spec fn Revealed.prefers(self, to: Spot) -> Bool {
  points_to(@game, @gold, to) or every other: List<Fit> {
    if could_reveal(@game, other) and points_to(@game, other, to) {
      pinned_count(other, @pinned) < pinned_count(@gold, @pinned)
    }
  }
}

// There are often several largest pairings, and this finds the one that explains the most. It
// leaves out the yarn's end if it can, since the mover is then behind. Next it keeps as many pinned
// ribbons as it can. Last, it agrees with the step that came next if it can, so that a good step
// doesn't look like a mistake.
pub fn Revealed.new(game: Game, pinned: [Fit], next_step: Spot?) -> Revealed {
  proved require may_pin(game, pinned)
  claim result.game == game and result.pinned == pinned
  claim if next_step is some(to) { result.prefers(to) }

  fits = fits_in_play(game)
  var gold = largest_built_on(fits, pinned)
  if game.yarn.last() is some(end) {
    if next_step is some(to) {
      prefer(edit gold, fits, pinned, fits.filter(fit => fit.touches(to) or not fit.touches(end)))
    }

    elsewhere = fits.filter(fit => not fit.touches(end))
    without_end = largest_built_on(elsewhere, pinned)
    proof pairing.none_is_larger(fits, gold)
    proof pairing.none_is_larger(elsewhere, without_end)
    if without_end.size == gold.size { gold = without_end }
    proof a_winning_end_is_always_paired(game, end, gold)
    proof a_losing_end_can_be_left_out(game, end, elsewhere)
  } else if next_step is some(first) {
    prefer(edit gold, fits, pinned, fits.filter(fit => not fit.touches(first)))
  }

  Revealed { game, gold, pinned }
}

// Changes to a pairing that uses only the preferred fits, unless that would be smaller or cost a
// pinned ribbon.
fn prefer(edit pairs: List<Fit>, fits: [Fit], pinned: [Fit], preferred: [Fit]) {
  proved require has_most_pinned(fits, pinned, pairs) and every fit in preferred { fits.has(fit) }
  claim has_most_pinned(fits, pinned, pairs)
  claim every as_good: List<Fit> {
    if is_pairing(preferred, as_good)
        and as_good.size >= pairs.size
        and pinned_count(as_good, pinned) >= pinned_count(pairs, pinned) {
      is_pairing(preferred, pairs)
    }
  }

  other = largest_built_on(preferred, pinned)
  if other.size == pairs.size and pinned_count(other, pinned) == pinned_count(pairs, pinned) {
    pairs = other
  }
}

// The gold ribbons that the player had pinned. The page both ties its bows on these and counts
// them.
pub fn Revealed.pinned_gold(self) -> List<Fit> {
  claim every fit: Fit { result.has(fit) == (@gold.has(fit) and @pinned.has(fit)) }
  claim result.all_distinct(fit => fit) and result.size == pinned_count(@gold, @pinned)

  @pinned.filter(ribbon => @gold.has(ribbon))
}

// No ribbon gives way to one that's merely as good: if they could all be shown, they all are.
pub proof fn no_ribbon_is_corrected(revealed: Revealed, other: [Fit]) {
  require could_reveal(revealed.game, other)
  require every ribbon in revealed.pinned { other.has(ribbon) }
  claim every ribbon in revealed.pinned { revealed.gold.has(ribbon) }
}

// The spots that are in play, but in no pair.
pub fn Revealed.left_over(self) -> List<Spot> {
  @game.spots().filter(spot => not @game.has_passed(spot) and partner(@gold, spot) is none)
}

// The steps that the gold points to.
pub fn Revealed.pointed_steps(self) -> List<Spot> {
  claim every to: Spot { result.has(to) == points_to(@game, @gold, to) }

  if @game.yarn.is_empty() {
    return @game.steps().filter(arm => partner(@gold, arm) is none)
  }

  if @partner_of_end() is some(to) { [to] } else { [] }
}

// Where the gold ribbon at the yarn's end leads, if it has one.
pub fn Revealed.partner_of_end(self) -> Spot? {
  // On these fits, the ribbon is a winning step, and without one no step wins.
  claim if result is some(to) {
    may_step(@game.fits, @game.yarn, to) and not can_win(@game.fits, @game.yarn + [to])
  } else {
    @game.yarn.is_empty() or not can_win(@game.fits, @game.yarn)
  }

  end = try @game.yarn.last()
  to = try partner(@gold, end)
  proof the_partner_of_a_winning_end_wins(@game, @gold, end, to)
  to
}
