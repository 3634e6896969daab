// Finds a largest pairing that keeps as many as it can of the player's ribbons.
import ./fits { Fit }
import ./pairing { is_largest, largest_pairing }
import ./ribbons { are_apart }

pub fn kept_count(pairs: [Fit], pinned: [Fit]) -> Int { pinned.count(ribbon => pairs.has(ribbon)) }

pub spec fn keeps_most(fits: [Fit], pinned: [Fit], pairs: [Fit]) -> Bool {
  is_largest(fits, pairs) and every other: List<Fit> {
    if is_largest(fits, other) { kept_count(other, pinned) <= kept_count(pairs, pinned) }
  }
}

// Swapping along shortest chains wouldn't do, since an early one can take off a ribbon that could
// have stayed. So this tries each ribbon both ways, which for eight is at most 256 pairings.
pub fn largest_keeping(fits: [Fit], pinned: [Fit]) -> List<Fit> {
  claim keeps_most(fits, pinned, result)

  ribbon = pinned.last() else return largest_pairing(fits)
  earlier = pinned[..pinned.size - 1]
  ignoring = largest_keeping(fits, earlier)
  if ignoring.has(ribbon) { return ignoring }

  making_room =
    largest_keeping(fits.filter(fit => fit == ribbon or are_apart(fit, ribbon)), earlier)
  keeps_more = kept_count(making_room, pinned) > kept_count(ignoring, pinned)
  if making_room.size == ignoring.size and keeps_more { making_room } else { ignoring }
}
