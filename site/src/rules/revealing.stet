// The pairing that the lesson reveals for a position.
import ./fits { Fit, Spot, may_step }
import ./game { Game }
import ./pairing { is_largest, is_pairing, largest_pairing, largest_size, partner }
import ./strategy { can_win, free, free_fits }

part proofs/revealing

// The lesson draws nothing but these, and only this file can make one.
pub type Revealed { pub readonly game: Game, pub readonly pairs: List<Fit> }
  // No pairing of the spots that are still in play is larger.
  claim is_largest(free(@game.fits, passed(@game.yarn)), @pairs)
  // It uses the yarn's end just when the mover would win on these fits.
  claim if @game.yarn.last() is some(end) {
    can_win(@game.fits, @game.yarn) == any pair in @pairs { pair.touches(end) }
  }

// The yarn's end is still in play, unlike the spots before it.
fn passed(yarn: [Spot]) -> [Spot] {
  claim if yarn.last() is some(end) { result + [end] == yarn } else { result.is_empty() }

  yarn[..max(yarn.size - 1, 0)]
}

// There are often several largest pairings, and this finds the one that explains the most. It
// leaves out the yarn's end if it can, since the mover is then behind. Otherwise it agrees with the
// step that came next if it can, so that a good step never looks like a mistake.
pub fn Revealed.new(game: Game, next_step: Spot?) -> Revealed {
  claim result.game == game

  fits = free_fits(game.fits, passed(game.yarn))
  var pairs = largest_pairing(fits)
  if game.yarn.last() is some(end) {
    if next_step is some(to) {
      prefer(edit pairs, fits, fits.filter(fit => fit.touches(to) or not fit.touches(end)))
    }

    prefer(edit pairs, fits, fits.filter(fit => not fit.touches(end)))
    proof a_winning_end_is_always_paired(game, end, pairs)
    proof a_losing_end_can_be_left_out(game, end, fits.filter(fit => not fit.touches(end)))
  } else if next_step is some(first) {
    prefer(edit pairs, fits, fits.filter(fit => not fit.touches(first)))
  }

  Revealed { game, pairs }
}

// Changes to a pairing that uses only the preferred fits, unless that would be smaller.
fn prefer(edit pairs: List<Fit>, fits: [Fit], preferred: [Fit]) {
  proved require is_largest(fits, pairs) and every fit in preferred { fits.has(fit) }
  claim is_largest(fits, pairs)
  claim if largest_size(preferred) == largest_size(fits) { is_pairing(preferred, pairs) }

  other = largest_pairing(preferred)
  proof pairing.none_is_larger(fits, pairs)
  if other.size == pairs.size { pairs = other }
}

// The spots that are in play, but in no pair.
pub fn Revealed.left_over(self) -> List<Spot> {
  @game.spots().filter(spot => not @game.has_passed(spot) and partner(@pairs, spot) is none)
}

// Where the ribbon at the yarn's end leads, if it has one.
pub fn Revealed.ribbon(self) -> Spot? {
  // On these fits, the ribbon is a winning step, and without one no step wins.
  claim if result is some(to) {
    may_step(@game.fits, @game.yarn, to) and not can_win(@game.fits, @game.yarn + [to])
  } else {
    @game.yarn.is_empty() or not can_win(@game.fits, @game.yarn)
  }

  end = try @game.yarn.last()
  to = try partner(@pairs, end)
  proof the_partner_of_a_winning_end_wins(@game, @pairs, end, to)
  to
}
