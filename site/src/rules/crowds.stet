// The reason that no pairing is larger: some arms fit too few sleeves between them.
import ./chains { Trails, after_swapping, are_complete, are_sound, shortest_trails }
import ./fits { Arm, Fit, Sleeve, Spot, arm_count, most_sleeves }
import ./game { Game, fits_in_play, in_play }
import ./pairing { is_dressed, is_largest, is_pairing, is_worn, largest_pairing, largest_size }

part proofs/crowds

// Both lists are in order from the left. They're empty if every arm that's left can be dressed.
pub data Crowd { arms: List<Arm>, sleeves: List<Sleeve> }

pub fn Crowd.going_without(self) -> Int { @arms.size - @sleeves.size }

pub fn Crowd.has(self, spot: Spot) -> Bool {
  match spot {
    :arm(arm) => @arms.has(arm)
    :sleeve(sleeve) => @sleeves.has(sleeve)
  }
}

const every_arm: List<Arm> = List.filled_by(arm_count, arm => arm)
const every_sleeve: List<Sleeve> = List.filled_by(most_sleeves, sleeve => sleeve)

pub fn arms_left(game: Game) -> List<Arm> {
  claim every arm: Arm { result.has(arm) == not game.has_passed(:arm(arm)) }
  claim result.all_distinct(arm => arm)

  every_arm.filter(arm => not game.has_passed(:arm(arm)))
}

pub spec fn is_crowd_of(game: Game, crowd: Crowd) -> Bool {
  fits = in_play(game)

  // It has all the arms left that some largest pairing leaves out.
  has_its_arms = crowd.arms.all_distinct(arm => arm) and every arm: Arm {
    crowd.arms.has(arm) == (not game.has_passed(:arm(arm)) and can_go_without(fits, arm))
  }

  // It has all the sleeves left that they fit.
  has_its_sleeves = crowd.sleeves.all_distinct(sleeve => sleeve) and every sleeve: Sleeve {
    crowd.sleeves.has(sleeve)
      == any fit in fits { fit.sleeve == sleeve and crowd.arms.has(fit.arm) }
  }

  // Its arms outnumber its sleeves by just as many as any largest pairing leaves out.
  has_its_arms and has_its_sleeves and every pairs: List<Fit> {
    if is_largest(fits, pairs) {
      crowd.arms.size - crowd.sleeves.size == arms_left(game).size - pairs.size
    }
  }
}

spec fn can_go_without(fits: [Fit], arm: Arm) -> Bool {
  opaque

  any pairs: List<Fit> { is_largest(fits, pairs) and not is_dressed(pairs, arm) }
}

// Any largest pairing leads to the same crowd, which is all that its trails reach.
pub fn crowd_of(game: Game) -> Crowd {
  claim is_crowd_of(game, result)

  fits = fits_in_play(game)
  pairs = largest_pairing(fits)
  trails = shortest_trails(fits, pairs)
  crowd = Crowd {
    arms: arms_left(game).filter(arm => is_reached(pairs, trails, arm)),
    sleeves: every_sleeve.filter(sleeve => trails[sleeve] is not none),
  }

  proof what_is_reached_is_the_crowd(game, pairs, trails, crowd)
  crowd
}

// A trail begins at this arm, or leads to its sleeve.
fn is_reached(pairs: [Fit], trails: Trails, arm: Arm) -> Bool {
  not is_dressed(pairs, arm)
    or pairs.any(pair => pair.arm == arm and trails[pair.sleeve] is not none)
}
