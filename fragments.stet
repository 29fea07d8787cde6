// A changing map that finds keys by their beginning, ending, middle or a wildcard pattern.

pub module

import ./inner/pattern

// Literal pieces with wildcards between them. Make one with `Pattern.parse` or `Pattern.of_pieces`.
pub type Pattern<S: Equal + Copy + Owned> = pattern.Pattern<S>
