// Counting arms and sleeves, to tell when there's still one that the yarn hasn't visited.
part of fits

// A yarn that goes from arm to sleeve to arm, and never to the same spot twice.
pub spec fn is_strand(yarn: [Spot]) -> Bool {
  yarn.all_distinct(spot => spot) and every at, spot in yarn { (spot is :arm(_)) == (at % 2 == 0) }
}

pub spec fn how_many(side: Side, spots: [Spot]) -> Int { spots.count(spot => spot.side() == side) }

pub proof fn half_are_arms(yarn: [Spot]) {
  require is_strand(yarn)
  claim how_many(:arms, yarn) == (yarn.size + 1) / 2 and how_many(:sleeves, yarn) == yarn.size / 2

  if yarn.size > 0 { half_are_arms(yarn[..yarn.size - 1]) }
}

pub proof fn arms_run_out(spots: [Spot]) {
  require spots.all_distinct(spot => spot)
  claim how_many(:arms, spots) <= arm_count
  claim if how_many(:arms, spots) == arm_count {
    every arm: Arm { spots.has(:arm(arm)) }
  }

  pigeonhole_in_range(
    spots.filter(spot => spot.side() == :arms),
    spot => spot.index(),
    0,
    arm_count,
  )
}

pub proof fn one_is_left(side: Side, sleeve_count: SleeveCount, taken: [Spot]) {
  require how_many(side, taken) < if side == :arms { arm_count } else { sleeve_count }
  claim any spot: Spot {
    spot.side() == side and spot.index() < arm_count + sleeve_count and not taken.has(spot)
  }

  indexes = taken.filter(spot => spot.side() == side).map(spot => spot.index())
  row = if side == :arms {
    range_list(0, arm_count)
  } else {
    range_list(arm_count, arm_count + sleeve_count)
  }

  if row.first_where(index => not indexes.has(index)) is some(index) {
    left = if side == :arms { Spot.arm(index) } else { Spot.sleeve(index - arm_count) }
    prove left.side() == side and left.index() == index and not taken.has(left)
  } else {
    pigeonhole(row, index => index, indexes)
  }
}
