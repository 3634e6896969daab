// Why trying each ribbon both ways finds a pairing that has the most pinned ribbons.
part of pinned_pairing

// Any largest pairing either lacks the last ribbon, and so has no more than `ignoring`, or has
// it, and so has no more than `making_room`.
proof fn one_way_has_most_pinned(
  fits: [Fit],
  room: [Fit],
  pinned: [Fit],
  ribbon: Fit,
  ignoring: [Fit],
  making_room: [Fit],
  other: [Fit],
) {
  require pinned.last() == ribbon

  spec earlier = pinned[..pinned.size - 1]

  require room == fits.filter(fit => fit == ribbon or are_apart(fit, ribbon))
  require has_most_pinned(fits, earlier, ignoring) and has_most_pinned(room, earlier, making_room)
  require is_largest(fits, other)

  claim if other.has(ribbon) {
    making_room.size == ignoring.size
      and pinned_count(other, pinned) <= pinned_count(making_room, pinned)
  } else {
    pinned_count(other, pinned) <= pinned_count(ignoring, pinned)
  }

  if other.has(ribbon) {
    prove is_pairing(room, other)
    a_fit_with_room_is_paired(room, ribbon, making_room)
  }
}

proof fn a_fit_with_room_is_paired(room: [Fit], ribbon: Fit, pairs: [Fit]) {
  require room.has(ribbon) and every fit in room { fit == ribbon or are_apart(fit, ribbon) }
  require is_largest(room, pairs)
  claim pairs.has(ribbon)

  pigeonhole_in_range(pairs, pair => pair.arm, 0, arm_count)
  if not pairs.has(ribbon) { prove is_pairing(room, pairs + [ribbon]) }
}
