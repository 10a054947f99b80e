// The ranges of the numbers that a caller passes.

pub type Positive = Int where it >= 1
pub type NonNegative = Int where it >= 0
