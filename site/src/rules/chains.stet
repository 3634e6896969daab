// The chains along which more could be paired, which mathematicians call augmenting paths. Here
// `ribbons` can be any pairing, whether or not the player pinned it.
import ./fits { Arm, Fit, most_sleeves }
import ./pairing { is_dressed, is_largest, is_pairing, is_worn }

part proofs/chains

// A trail goes from an arm with no ribbon, along an unpinned fit, back along a ribbon, and so on,
// to a sleeve. It's given by its unpinned fits, which are its links.
pub spec fn is_trail(fits: [Fit], ribbons: [Fit], links: [Fit]) -> Bool {
  links.size > 0
    and not is_dressed(ribbons, links[0].arm)
    and links.all_distinct(link => link.sleeve)
    and (every link in links { fits.has(link) and not ribbons.has(link) })
    and every at in 1..links.size {
      ribbons.has(Fit { arm: links[at].arm, sleeve: links[at - 1].sleeve })
    }
}

// A chain is a trail that ends at a sleeve with no ribbon.
pub spec fn is_chain(fits: [Fit], ribbons: [Fit], links: [Fit]) -> Bool {
  is_trail(fits, ribbons, links) and not is_worn(ribbons, links[links.size - 1].sleeve)
}

pub spec fn is_shortest_chain(fits: [Fit], ribbons: [Fit], links: [Fit]) -> Bool {
  is_chain(fits, ribbons, links) and every other: List<Fit> {
    if is_chain(fits, ribbons, other) { links.size <= other.size }
  }
}

// A shortest trail to each sleeve that has one.
pub type Trails = [List<Fit>?; most_sleeves]

// Finds all the trails of one link, then those of two, and so on.
pub fn shortest_trails(fits: [Fit], ribbons: [Fit]) -> Trails {
  proved require is_pairing(fits, ribbons)
  claim are_sound(fits, ribbons, result) and are_complete(fits, ribbons, result)

  var trails: Trails = [none; most_sleeves]
  for length in 0..=most_sleeves {
    // Every trail that's shorter than this has been followed along every fit.
    invariant every fit in fits { is_followed(ribbons, trails, fit, length) }

    for at, fit in fits {
      invariant are_sound(fits, ribbons, trails) and are_within(trails, length + 1)
      invariant every other in fits { is_followed(ribbons, trails, other, length) }
      invariant every done in fits[..at] { is_followed(ribbons, trails, done, length + 1) }

      if trails[fit.sleeve] is not none { continue }
      if links_to(trails, ribbons, fit.arm) is some(links) and links.size == length {
        trails[fit.sleeve] = links + [fit]
      }
    }
  }

  proof no_trail_is_longer(fits, ribbons, trails)
  trails
}

// An arm is reached back along its ribbon. If it has none, trails begin there.
fn links_to(trails: Trails, ribbons: [Fit], arm: Arm) -> List<Fit>? {
  ribbon = ribbons.first_where(ribbon => ribbon.arm == arm) else return []
  trails[ribbon.sleeve]
}

pub fn shortest_chain(fits: [Fit], ribbons: [Fit]) -> List<Fit>? {
  proved require is_pairing(fits, ribbons)
  claim (result is none) == is_largest(fits, ribbons)
  claim if result is some(chain) { is_shortest_chain(fits, ribbons, chain) }

  trails = shortest_trails(fits, ribbons)
  var shortest: List<Fit>? = none
  for sleeve in 0..most_sleeves {
    invariant every done in 0..sleeve {
      if not is_worn(ribbons, done) and trails[done] is some(links) {
        shortest is some(best) and best.size <= links.size
      }
    }

    if is_worn(ribbons, sleeve) { continue }
    chain = trails[sleeve] else continue
    if shortest is some(best) and best.size <= chain.size { continue }
    shortest = chain
  }

  proof if shortest is some(chain) {
    a_chain_gains_one(fits, ribbons, chain)
    prove every other: List<Fit> {
      if is_chain(fits, ribbons, other) { chain.size <= other.size }
    } by {
      none_is_shorter(fits, ribbons, trails, other)
    }
  } else {
    without_a_chain_it_is_largest(fits, ribbons, trails)
  }

  shortest
}

// Pins a chain's links in place of its ribbons.
pub fn swapped(ribbons: [Fit], links: [Fit]) -> List<Fit> {
  claim result == after_swapping(ribbons, links)

  ribbons.filter(ribbon => not is_worn(links, ribbon.sleeve)) + links
}
