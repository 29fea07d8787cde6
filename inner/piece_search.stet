// Finds a piece among some symbols in linear time, as Knuth, Morris and Pratt do.
//
// An *overlap* is a beginning of the piece that the symbols read so far end with. The search keeps
// the longest one. When the next symbol doesn't continue it, a table gives the next longest, so the
// search never goes back in the symbols.

part proofs/piece_search

// Returns where `piece` first occurs, or none if it doesn't.
pub fn first_start<S: Equal>(symbols: [S], piece: [S]) -> Size? {
  require piece.size > 0
  claim if result is some(start) {
    overlaps(symbols, start + piece.size, piece, piece.size)
      and every end in 0..start + piece.size { not overlaps(symbols, end, piece, piece.size) }
  } else {
    every end in 0..=symbols.size { not overlaps(symbols, end, piece, piece.size) }
  }

  if piece.size > symbols.size { return none }  // A short key mustn't pay for a long table.
  fallbacks = fallbacks_of(piece)
  var overlap: Size = 0
  for at in 0..symbols.size {
    // No overlap that ends here is longer, so no occurrence can be missed.
    invariant overlap < piece.size and is_longest(symbols, at, piece, overlap)

    overlap = next_overlap(symbols, at, piece, fallbacks, overlap)
    if overlap == piece.size { return at + 1 - piece.size }
  }

  none
}

// Returns the table whose item n - 1 is the next longest overlap after one of size n. It comes from
// searching for the piece in itself, one symbol along.
fn fallbacks_of<S: Equal>(piece: [S]) -> List<Size> {
  require piece.size > 0
  claim result.size == piece.size and are_fallbacks(piece, result)

  var fallbacks: List<Size> = [0]
  for at in 0..piece.size - 1 {
    fallbacks.push(next_overlap(piece[1..], at, piece, fallbacks, fallbacks[at]))
  }

  fallbacks
}

// Given the longest overlap before the symbol at `at`, returns the longest after it.
fn next_overlap<S: Equal>(
  symbols: [S],
  at: Size,
  piece: [S],
  fallbacks: [Size],
  longest: Size,
) -> Size {
  proved require at < symbols.size and longest < piece.size and longest <= fallbacks.size
  proved require are_fallbacks(piece, fallbacks) and is_longest(symbols, at, piece, longest)
  claim is_longest(symbols, at + 1, piece, result)

  proof overlap_grows_by_at_most_one(symbols, at, piece, longest)
  var overlap = longest
  while piece[overlap] != symbols[at] {
    // This symbol continues none of the longer overlaps.
    invariant every size in overlap + 2..=at + 1 { not overlaps(symbols, at + 1, piece, size) }
    decreases overlap

    if overlap == 0 { return 0 }
    proof nothing_is_skipped(symbols, at, piece, overlap, fallbacks[overlap - 1])
    overlap = fallbacks[overlap - 1]
  }

  overlap + 1
}

// Whether the `size` symbols before `end` are the first `size` of the piece.
pub spec fn overlaps<S: Exact + Equal>(symbols: [S], end: Int, piece: [S], size: Int) -> Bool {
  0 <= size <= end <= symbols.size
    and size <= piece.size
    and every i in 0..size { symbols[end - size + i] == piece[i] }
}

spec fn is_longest<S: Exact + Equal>(symbols: [S], end: Int, piece: [S], size: Int) -> Bool {
  overlaps(symbols, end, piece, size)
    and every longer in size + 1..=end { not overlaps(symbols, end, piece, longer) }
}

spec fn are_fallbacks<S: Exact + Equal>(piece: [S], fallbacks: [Size]) -> Bool {
  piece.size > 0 and every end, size in fallbacks { is_longest(piece[1..], end, piece, size) }
}
