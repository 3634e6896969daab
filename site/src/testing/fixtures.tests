// The pairings and matches that several tests use. All are on the first pattern.

// A largest pairing.
pub const the_six = "1a 3c 4e 5h 6i 8f"

// Another, whose last two ribbons cross close to their arms.
pub const the_crossed_six = "1d 2e 3f 5h 6j 7c"

// The short match, between friends. The arms go wrong at once, are stuck at Spots, sew their way
// out and lose. Its lesson has six pages. A test can do something else between its two halves.
pub const short_opening: List<Text> = ["Arm 1", "Spots"]
pub const short_ending: List<Text> = ["Arm 6", "Sew it", "Arm 6", "Lace"]
pub const short_match: List<Text> = short_opening + short_ending

pub const to_short_lesson: List<Text> = short_match + ["Reveal the hidden pairing"]
