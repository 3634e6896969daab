// Why the search finds a shortest chain, and why a pairing is largest just when it has none.
part of chains

// Each sleeve's entry is a trail to it, by way of sleeves that have entries too.
pub spec fn are_sound(fits: [Fit], ribbons: [Fit], trails: Trails) -> Bool {
  every sleeve in 0..most_sleeves {
    if trails[sleeve] is some(links) {
      is_trail(fits, ribbons, links)
        and links[links.size - 1].sleeve == sleeve
        and every link in links { trails[link.sleeve] is not none }
    }
  }
}

spec fn are_within(trails: Trails, length: Int) -> Bool {
  every sleeve in 0..most_sleeves {
    if trails[sleeve] is some(links) { links.size <= length }
  }
}

spec fn is_reached_in(trails: Trails, sleeve: Int, length: Int) -> Bool {
  trails[sleeve] is some(links) and links.size <= length
}

// If the fit's arm is reached in under `length` links, its sleeve is reached in at most one more.
spec fn is_followed(ribbons: [Fit], trails: Trails, fit: Fit, length: Int) -> Bool {
  (is_dressed(ribbons, fit.arm) or length <= 0 or is_reached_in(trails, fit.sleeve, 1))
    and every ribbon in ribbons {
      if ribbon.arm == fit.arm and trails[ribbon.sleeve] is some(links) and links.size < length {
        is_reached_in(trails, fit.sleeve, links.size + 1)
      }
    }
}

// Every trail has been followed along every fit.
pub spec fn are_complete(fits: [Fit], ribbons: [Fit], trails: Trails) -> Bool {
  are_within(trails, most_sleeves)
    and every fit in fits { is_followed(ribbons, trails, fit, most_sleeves + 1) }
}

proof fn no_trail_is_longer(fits: [Fit], ribbons: [Fit], trails: Trails) {
  require are_sound(fits, ribbons, trails)
  claim are_within(trails, most_sleeves)

  prove every sleeve in 0..most_sleeves {
    if trails[sleeve] is some(links) { links.size <= most_sleeves }
  } by {
    if trails[sleeve] is some(links) {
      pigeonhole_in_range(links, link => link.sleeve, 0, most_sleeves)
    }
  }
}

proof fn none_is_shorter(fits: [Fit], ribbons: [Fit], trails: Trails, links: [Fit]) {
  require are_complete(fits, ribbons, trails) and is_trail(fits, ribbons, links)
  claim is_reached_in(trails, links[links.size - 1].sleeve, links.size)

  if links.size > 1 {
    none_is_shorter(fits, ribbons, trails, links[..links.size - 1])
  }
}

pub spec fn after_swapping(ribbons: [Fit], links: [Fit]) -> [Fit] {
  ribbons.filter(ribbon => not is_worn(links, ribbon.sleeve)) + links
}

// Each link's arm gives up a ribbon to an earlier link, or had none.
pub proof fn swapping_keeps_a_pairing(fits: [Fit], ribbons: [Fit], links: [Fit]) {
  require is_pairing(fits, ribbons) and is_trail(fits, ribbons, links)
  claim is_pairing(fits, after_swapping(ribbons, links))

  prove links.all_distinct(link => link.arm)
}

// There's one link for each ribbon that comes off, and one more if the last sleeve had no ribbon.
pub proof fn size_after_swapping(fits: [Fit], ribbons: [Fit], links: [Fit]) {
  require is_pairing(fits, ribbons) and is_trail(fits, ribbons, links)
  claim after_swapping(ribbons, links).size == ribbons.size + Int(is_chain(fits, ribbons, links))

  taken_off = ribbons.filter(ribbon => is_worn(links, ribbon.sleeve))
  takers = links[..links.size - Int(is_chain(fits, ribbons, links))]
  prove every at, link in takers { is_worn(ribbons, link.sleeve) } by {
    if at + 1 < links.size {
      prove ribbons.has(Fit { arm: links[at + 1].arm, sleeve: link.sleeve })
    }
  }

  pigeonhole(taken_off, ribbon => ribbon.sleeve, takers.map(link => link.sleeve))
  pigeonhole(takers, link => link.sleeve, taken_off.map(ribbon => ribbon.sleeve))
}

pub proof fn a_chain_gains_one(fits: [Fit], ribbons: [Fit], links: [Fit]) {
  require is_pairing(fits, ribbons) and is_chain(fits, ribbons, links)
  claim is_pairing(fits, after_swapping(ribbons, links))
  claim after_swapping(ribbons, links).size == ribbons.size + 1 and not is_largest(fits, ribbons)

  swapping_keeps_a_pairing(fits, ribbons, links)
  size_after_swapping(fits, ribbons, links)
  pairing.none_is_larger(fits, ribbons)
  pairing.none_is_larger(fits, after_swapping(ribbons, links))
}

pub proof fn without_a_chain_it_is_largest(fits: [Fit], ribbons: [Fit], trails: Trails) {
  require is_pairing(fits, ribbons) and are_complete(fits, ribbons, trails)
  require every sleeve in 0..most_sleeves { trails[sleeve] is none or is_worn(ribbons, sleeve) }
  claim is_largest(fits, ribbons)

  pairing.dead_ends_make_it_largest(fits, ribbons, reached(trails))
}

spec fn reached(trails: Trails) -> [Bool] { trails.map(links => links is not none) }

// In a largest pairing, a trail can only end at a sleeve that's worn.
pub proof fn every_trail_ends_at_a_ribbon(fits: [Fit], pairs: [Fit], trails: Trails) {
  require is_largest(fits, pairs) and are_sound(fits, pairs, trails)
  claim every sleeve in 0..most_sleeves { trails[sleeve] is none or is_worn(pairs, sleeve) } by {
    if trails[sleeve] is some(links) and not is_worn(pairs, sleeve) {
      a_chain_gains_one(fits, pairs, links)
    }
  }
}
