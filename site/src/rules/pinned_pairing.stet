// Finds a largest pairing that has as many of the pinned ribbons as it can.
import ./fits { Fit, arm_count }
import ./pairing { is_largest, is_pairing, largest_pairing }
import ./pins { are_apart }

part proofs/pinned_pairing

// How many of the pinned ribbons are among these pairs.
pub fn pinned_count(pairs: [Fit], pinned: [Fit]) -> Int {
  pinned.count(ribbon => pairs.has(ribbon))
}

pub spec fn has_most_pinned(fits: [Fit], pinned: [Fit], pairs: [Fit]) -> Bool {
  is_largest(fits, pairs) and every other: List<Fit> {
    if is_largest(fits, other) { pinned_count(other, pinned) <= pinned_count(pairs, pinned) }
  }
}

// Swapping along shortest chains wouldn't do, since an early one can take off a ribbon that could
// have stayed. So this tries each ribbon both ways, which for eight is at most 256 pairings.
pub fn largest_built_on(fits: [Fit], pinned: [Fit]) -> List<Fit> {
  claim has_most_pinned(fits, pinned, result)
  claim terminates

  ribbon = pinned.last() else return largest_pairing(fits)
  earlier = pinned[..pinned.size - 1]
  ignoring = largest_built_on(fits, earlier)
  if ignoring.has(ribbon) { return ignoring }

  room = fits.filter(fit => fit == ribbon or are_apart(fit, ribbon))
  making_room = largest_built_on(room, earlier)
  prove every other: List<Fit> {
    if is_largest(fits, other) {
      pinned_count(other, pinned) <= pinned_count(ignoring, pinned)
        or (making_room.size == ignoring.size
          and pinned_count(other, pinned) <= pinned_count(making_room, pinned))
    }
  } by {
    one_way_has_most_pinned(fits, room, pinned, ribbon, ignoring, making_room, other)
  }

  has_more = pinned_count(making_room, pinned) > pinned_count(ignoring, pinned)
  if making_room.size == ignoring.size and has_more { making_room } else { ignoring }
}
