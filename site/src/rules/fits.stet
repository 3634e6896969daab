// The pieces of the game: arms, sleeves, and the fits between them.

part proofs/fits

pub const arm_count = 8
pub const most_sleeves = 12
pub const most_fits = arm_count * most_sleeves

pub type Arm = Int where 0 <= it < arm_count
pub type Sleeve = Int where 0 <= it < most_sleeves

// A cardigan always has more sleeves than the octopus has arms.
pub type SleeveCount = Int where arm_count < it <= most_sleeves

// One tailor chooses the arms, and the other the sleeves.
pub type Side = arms | sleeves

pub table Side.other(self) -> Side {
  :arms    => :sleeves
  :sleeves => :arms
}

// A place that the yarn can visit.
pub type Spot = arm(Arm) | sleeve(Sleeve)

// All of the arms, and then all of the sleeves.
pub const every_spot: List<Spot> = List.filled_by(arm_count, arm => Spot.arm(arm))
  + List.filled_by(most_sleeves, sleeve => Spot.sleeve(sleeve))

// Its position in `every_spot`.
pub table Spot.index(self) -> Int {
  :arm(arm)       => arm
  :sleeve(sleeve) => arm_count + sleeve
}

pub fn Spot.side(self) -> Side {
  if self is :arm(_) { :arms } else { :sleeves }
}

pub data Fit { arm: Arm, sleeve: Sleeve }

// The fit that would join two spots, or none if they're both arms or both sleeves.
pub fn Fit.between(a: Spot, b: Spot) -> Fit? {
  claim (result is none) == (a.side() == b.side())
  claim if result is some(fit) { fit.touches(a) and fit.touches(b) }

  match (a, b) {
    (:arm(arm), :sleeve(sleeve)) | (:sleeve(sleeve), :arm(arm)) => Fit { arm, sleeve }
    else => none
  }
}

pub fn Fit.touches(self, spot: Spot) -> Bool {
  claim result == (spot == :arm(@arm) or spot == :sleeve(@sleeve))

  match spot {
    :arm(arm) => arm == @arm
    :sleeve(sleeve) => sleeve == @sleeve
  }
}

// The end of this fit that's on the other side from `spot`.
pub fn Fit.across_from(self, spot: Spot) -> Spot {
  if spot is :arm(_) { :sleeve(@sleeve) } else { :arm(@arm) }
}

pub fn are_joined(fits: [Fit], a: Spot, b: Spot) -> Bool {
  claim result == (a != b and any fit in fits { fit.touches(a) and fit.touches(b) })

  Fit.between(a, b) is some(fit) and fits.has(fit)
}

// The yarn begins at any arm. After that it follows a fit to a spot that it hasn't visited.
pub spec fn may_step(fits: [Fit], yarn: [Spot], to: Spot) -> Bool {
  if yarn.is_empty() {
    to is :arm(_)
  } else {
    not yarn.has(to) and any fit in fits { fit.touches(yarn[yarn.size - 1]) and fit.touches(to) }
  }
}

pub spec fn has_step(fits: [Fit], yarn: [Spot]) -> Bool {
  any to: Spot { may_step(fits, yarn, to) }
}

pub fn is_step(fits: [Fit], yarn: [Spot], to: Spot) -> Bool {
  claim result == may_step(fits, yarn, to)

  end = yarn.last() else return to is :arm(_)
  are_joined(fits, end, to) and not yarn.has(to)
}

// Every spot that the yarn could go to next.
pub fn steps(fits: [Fit], yarn: [Spot]) -> List<Spot> {
  claim every to: Spot { result.has(to) == may_step(fits, yarn, to) }
  claim result.is_empty() == not has_step(fits, yarn)
  claim result.size <= max(fits.size, arm_count)

  var found = List<Spot>()
  if yarn.last() is some(end) {
    for fit in fits {
      if fit.touches(end) and not yarn.has(fit.across_from(end)) {
        found.push(fit.across_from(end))
      }
    }
  } else {
    for arm in 0..arm_count { found.push(:arm(arm)) }
  }

  found
}

// Removes the fit if it's there, and adds it if it isn't.
pub spec fn altered(fits: [Fit], fit: Fit) -> [Fit] {
  opaque

  claim result.has(fit) != fits.has(fit)
  claim every other: Fit { other == fit or result.has(other) == fits.has(other) }

  if fits.has(fit) { fits.filter(other => other != fit) } else { fits + [fit] }
}

pub fn toggled(fits: [Fit], fit: Fit) -> List<Fit> {
  claim result == altered(fits, fit)
  claim result.has(fit) != fits.has(fit)
  claim every other: Fit { other == fit or result.has(other) == fits.has(other) }

  if fits.has(fit) { fits.filter(other => other != fit) } else { fits + [fit] }
}
