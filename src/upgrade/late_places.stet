// Formats 4 and 5 numbered an edition's words without counting its signs. Flags and copies go by
// those numbers, so the words keep them, and the signs get places that come after them all.

// It's more than any text has words.
const first_late = 1_000_000

// `at` is the sign's position among today's words.
pub fn of_sign(at: Size) -> Size { first_late + at }

pub fn is_late(place: Size) -> Bool { place >= first_late }
