// The pairings and matches that several tests use. All are on the first pattern.

// A largest pairing.
pub const the_six = "1a 3c 4e 5h 6i 8f"

// Another, whose last two ribbons cross close to their arms.
pub const the_crossed_six = "1d 2e 3f 5h 6j 7c"
