// Where a layer's label goes, and how much room it takes, in the stage's units. A label is the
// layer's total, with its sum underneath once the layers are laid out.
//
// These numbers all depend on the sizes of type in views/pile.css, where a total is 25 and a sum is
// 15, or on a phone 30 and 18. test/legibility.stet checks them by its own measure.

// A label's place is the middle of its total. The two baselines are this far below that.
pub const total_baseline = 8
pub const sum_baseline = 27

// A label's place is this far to the right of a layer that's lifted, which clears three digits, and
// this far below one that's laid out.
pub const offset_beside = 36.0
pub const offset_below = 16.0

// Under a layer that's laid out there's this much room, for that offset, both lines and a margin.
pub const height = 60.0

// The font is the device's, so this allows for one that's a tenth wider than Arial.
const letter_width = 7.8

// However short its sum is, a label has room for its total.
const least_width = 84.0

pub fn width_for(sum: Str) -> F64 { max(letter_width * F64(sum.char_count()), least_width) }
