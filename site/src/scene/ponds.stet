// How deep water has to stand before it's treated as a pond. The three depths are meant to differ,
// so that a rising pond is first seen, then measured and then spoken of. None of them decides a
// leak, which goes by the shingles' overlap.
import ../rules/slope { millimeter }

// Any less is only a running film.
pub const drawn_from = 3 * millimeter

// A close-up only measures water that can plainly be seen.
pub const labeled_from = 5 * millimeter

// The story waits until a pond is worth a warning.
pub const told_above = 20 * millimeter
