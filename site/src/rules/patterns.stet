// The cardigans to play on: a book of eight, and any number from the rag bag.
import json { Json }
import random
import ./fits { Fit, Side, arm_count }
import ./game { Cardigan }

// `side` is the one that can force a win, which is given to the player. `fits` has a word for each
// arm, whose letters are the sleeves that it fits.
pub table Pattern | title: Str      | side: Side | fits: Str {
  first_fitting   | "First Fitting" | :arms      | "abcd ce cf ef eh fgij ch fh"
  sunday_best     | "Sunday Best"   | :sleeves   | "bc ac bd aef efg dfg f fhij"
  rock_pool       | "Rock Pool"     | :arms      | "cd cf abcd df dg efgh fg gij"
  hand_me_down    | "Hand-Me-Down"  | :sleeves   | "abd ab ad abg cefhj dgi fhjk ik"
  jumble_sale     | "Jumble Sale"   | :arms      | "de acde dg di befg ghij ei gi"
  spring_tide     | "Spring Tide"   | :sleeves   | "bc abce aceg be ce dfhl gijk ijkl"
  tight_knit      | "Tight Knit"    | :arms      | "abcd cd ce de df cefg ef fghi"
  the_kraken      | "The Kraken"    | :sleeves   | "f abcde fh deij fghl fl hjkl ghkl"
}

Pattern is Json

pub fn Pattern.cardigan(self) -> Cardigan {
  var fits = List<Fit>(), sleeve_count = 0
  for arm, word in @fits.split(' ').list() {
    for letter in word.bytes {
      sleeve = Int(letter - 'a')
      fits.push(Fit { arm, sleeve })
      sleeve_count = max(sleeve_count, sleeve + 1)
    }
  }

  Cardigan { sleeve_count, fits }
}

pub fn Pattern.next(self) -> Pattern? { Pattern.all.get(Int(self) + 1) }

// Fits that are scattered evenly nearly always favor the sleeves. So most of the arms are made to
// share a few sleeves, and the others have the rest between them.
pub fn from_rag_bag(seed: Int) -> Cardigan {
  var rng = random.new(seed)
  arms = rng.sample(List.filled_by(arm_count, arm => arm), arm_count)
  (fussy, easygoing) = (arms[..6], arms[6..])
  shared_count = rng.between(4, 6)
  sleeve_count = rng.between(10, shared_count + 6)

  // The arms that fit each sleeve.
  var wearers = List.filled(sleeve_count, List<Int>())
  for at, arm in fussy {
    wearers[at % shared_count].push(arm)
    wearers[(at + rng.between(1, shared_count - 1)) % shared_count].push(arm)
  }

  for arm in easygoing { wearers[rng.below(shared_count)].push(arm) }
  for sleeve in shared_count..sleeve_count {
    wearers[sleeve].push(easygoing[sleeve % 2])
    if rng.chance(0.3) { wearers[sleeve].push(easygoing[1 - sleeve % 2]) }
  }

  // Hanging each sleeve near its arms keeps the lines short.
  wearers.sort_by(its_arms => its_arms.sum() * 100 / its_arms.size)
  var fits = List<Fit>()
  for sleeve, its_arms in wearers {
    for arm in its_arms { fits.push(Fit { arm, sleeve }) }
  }

  Cardigan { sleeve_count, fits }
}
