// Finds a largest pairing that keeps as many as it can of the player's ribbons.
import ./fits { Fit, arm_count }
import ./pairing { is_largest, is_pairing, largest_pairing }
import ./pins { are_apart }

part proofs/keeping

pub fn kept_count(pairs: [Fit], pinned: [Fit]) -> Int { pinned.count(ribbon => pairs.has(ribbon)) }

pub spec fn keeps_most(fits: [Fit], pinned: [Fit], pairs: [Fit]) -> Bool {
  is_largest(fits, pairs) and every other: List<Fit> {
    if is_largest(fits, other) { kept_count(other, pinned) <= kept_count(pairs, pinned) }
  }
}

// Swapping along shortest chains wouldn't do, since an early one can take off a ribbon that could
// have stayed. So this tries each ribbon both ways, which for eight is at most 256 pairings.
pub fn largest_keeping(fits: [Fit], pinned: [Fit]) -> List<Fit> {
  claim keeps_most(fits, pinned, result)
  claim terminates

  ribbon = pinned.last() else return largest_pairing(fits)
  earlier = pinned[..pinned.size - 1]
  ignoring = largest_keeping(fits, earlier)
  if ignoring.has(ribbon) { return ignoring }

  room = fits.filter(fit => fit == ribbon or are_apart(fit, ribbon))
  making_room = largest_keeping(room, earlier)
  prove every other: List<Fit> {
    if is_largest(fits, other) {
      kept_count(other, pinned) <= kept_count(ignoring, pinned)
        or (making_room.size == ignoring.size
          and kept_count(other, pinned) <= kept_count(making_room, pinned))
    }
  } by {
    one_way_keeps_most(fits, room, pinned, ribbon, ignoring, making_room, other)
  }

  keeps_more = kept_count(making_room, pinned) > kept_count(ignoring, pinned)
  if making_room.size == ignoring.size and keeps_more { making_room } else { ignoring }
}
