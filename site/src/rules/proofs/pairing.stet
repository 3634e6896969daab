// Why a pairing is as large as possible once no bare arm can be dressed. This is Kőnig's argument.
part of pairing

spec fn has_tried_all(fits: [Fit], tried: [Bool], arm: Arm) -> Bool {
  every fit in fits {
    if fit.arm == arm { tried[fit.sleeve] }
  }
}

// The sleeve is taken, by an arm that has nowhere new to go.
spec fn is_dead_end(fits: [Fit], pairs: [Fit], tried: [Bool], sleeve: Int) -> Bool {
  any pair in pairs {
    pair.sleeve == sleeve and has_tried_all(fits, tried, pair.arm)
  }
}

spec fn untried(tried: Tried) -> Int { tried.count(is_tried => not is_tried) }

// No sleeve has been forgotten, and each that's newly tried led nowhere.
spec fn adds_dead_ends(fits: [Fit], pairs: [Fit], before: Tried, after: Tried) -> Bool {
  untried(after) <= untried(before) and every sleeve in 0..most_sleeves {
    if before[sleeve] {
      after[sleeve]
    } else {
      not after[sleeve] or is_dead_end(fits, pairs, after, sleeve)
    }
  }
}

// A pair accounts for the fits at its sleeve if that was tried, and otherwise for those at its arm.
spec fn accounts_for(tried: [Bool], pair: Fit, fit: Fit) -> Bool {
  if tried.get(pair.sleeve) == true { pair.sleeve == fit.sleeve } else { pair.arm == fit.arm }
}

spec fn account(pairs: [Fit], tried: [Bool], fit: Fit) -> Int {
  pairs.find_where(pair => accounts_for(tried, pair, fit)) else -1
}

// Every fit is accounted for by one of our pairs, and none of those can account for two fits of
// another pairing. So no other pairing has more.
pub proof fn dead_ends_make_it_largest(fits: [Fit], pairs: [Fit], tried: [Bool]) {
  require is_pairing(fits, pairs) and tried.size == most_sleeves
  require every sleeve in 0..most_sleeves {
    if tried[sleeve] { is_dead_end(fits, pairs, tried, sleeve) }
  }

  require every fit in fits { is_dressed(pairs, fit.arm) or tried[fit.sleeve] }
  claim is_largest(fits, pairs)

  prove every other: List<Fit> {
    if is_pairing(fits, other) { other.size <= pairs.size }
  } by {
    pigeonhole_in_range(other, fit => account(pairs, tried, fit), 0, pairs.size)
  }
}
