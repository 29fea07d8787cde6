// Why the search passes over no overlap.

part of piece_search

proof fn overlap_grows_by_at_most_one<S: Exact + Equal>(
  symbols: [S],
  at: Int,
  piece: [S],
  longest: Int,
) {
  require is_longest(symbols, at, piece, longest)
  claim every size in longest + 2..=at + 1 { not overlaps(symbols, at + 1, piece, size) } by {
    prove not overlaps(symbols, at, piece, size - 1)
  }
}

proof fn nothing_is_skipped<S: Exact + Equal>(
  symbols: [S],
  at: Int,
  piece: [S],
  overlap: Int,
  fallback: Int,
) {
  require overlap > 0, overlaps(symbols, at, piece, overlap)
  require is_longest(piece[1..], overlap - 1, piece, fallback)

  claim overlaps(symbols, at, piece, fallback)
  claim every size in fallback + 2..=overlap { not overlaps(symbols, at + 1, piece, size) } by {
    prove not overlaps(piece[1..], overlap - 1, piece, size - 1)
  }
}
