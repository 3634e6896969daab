// The pairing that the lesson reveals for a position.
import ./fits { Fit, Spot }
import ./game { Game }
import ./pairing { is_largest, is_pairing, largest_pairing, partner }
import ./strategy { free, free_fits }

// The lesson draws nothing but these, and only this file can make one.
pub type Revealed { pub readonly game: Game, pub readonly pairs: List<Fit> }
  // No pairing of the spots that are still in play is larger.
  claim is_largest(free(@game.fits, passed(@game.yarn)), @pairs)

// The yarn's end is still in play, unlike the spots before it.
fn passed(yarn: [Spot]) -> [Spot] { yarn[..max(yarn.size - 1, 0)] }

// There are often several largest pairings, and this finds the one that explains the most. It
// leaves out the yarn's end if it can, since the mover is then behind. Otherwise it agrees with the
// step that came next if it can, so that a good step never looks like a mistake.
pub fn Revealed.new(game: Game, next_step: Spot?) -> Revealed {
  claim result.game == game

  fits = free_fits(game.fits, passed(game.yarn))
  var pairs = largest_pairing(fits)
  if game.yarn.last() is some(end) {
    if next_step is some(to) {
      prefer(edit pairs, fits, fits.filter(fit => fit.touches(to) or not fit.touches(end)))
    }

    prefer(edit pairs, fits, fits.filter(fit => not fit.touches(end)))
  } else if next_step is some(first) {
    prefer(edit pairs, fits, fits.filter(fit => not fit.touches(first)))
  }

  Revealed { game, pairs }
}

// Changes to a pairing that uses only the preferred fits, unless that would be smaller.
fn prefer(edit pairs: List<Fit>, fits: [Fit], preferred: [Fit]) {
  proved require is_largest(fits, pairs) and every fit in preferred { fits.has(fit) }
  claim is_largest(fits, pairs)

  other = largest_pairing(preferred)
  if other.size == pairs.size { pairs = other }
}

// The spots that are in play, but in no pair.
pub fn Revealed.left_over(self) -> List<Spot> {
  @game.spots().filter(spot => not @game.has_passed(spot) and partner(@pairs, spot) is none)
}

// Where the ribbon at the yarn's end leads, if it has one.
pub fn Revealed.ribbon(self) -> Spot? { partner(@pairs, try @game.yarn.last()) }
