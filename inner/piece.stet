// Matches plain pieces that have a wildcard between each and the next, in linear time.

part proofs/piece

import ./piece_search

// Up to this size, trying a piece at each position is quicker than building a table for it.
const max_short_piece = 16

// Returns true if the pieces match the whole of `symbols`.
pub fn pieces_match<S: Equal>(pieces: [List<S>], symbols: [S]) -> Bool {
  require pieces.size > 0
  claim result == pieces_fit(pieces, symbols)

  last = pieces.size - 1
  if last == 0 { return symbols == pieces[0] }

  // Each piece takes the earliest place that it can, which leaves the most room for the others.
  var rest = symbols.strip_prefix(pieces[0]) else return false
  for at in 1..last {
    invariant pieces_fit(pieces, symbols) == fits_after_gap(pieces[at..], rest)

    proof earliest_is_best(pieces[at..], rest)
    rest = after_first(rest, pieces[at]) else return false
  }

  rest.ends_with(pieces[last])
}

// Returns pieces that mean the same, in which each but the first and last uses up a symbol.
pub fn without_empty_middles<S: Equal + Copy + Owned>(pieces: [List<S>]) -> List<List<S>> {
  require pieces.size > 0
  claim result.size > 0
  claim every symbols: List<S> { pieces_fit(result, symbols) == pieces_fit(pieces, symbols) }

  last = pieces.size - 1
  var kept = List<List<S>>()
  for at, piece in pieces {
    invariant every symbols: List<S> {
      pieces_fit(kept + pieces[at..], symbols) == pieces_fit(pieces, symbols)
    }

    if 0 < at < last and piece.is_empty() {
      proof empty_middle_changes_nothing(kept, pieces[at..])
      continue
    }

    kept.push(piece)
  }

  kept
}

// Returns what follows the first occurrence of `piece`, or none if it doesn't occur.
fn after_first<S: Equal>(symbols: [S], piece: [S]) -> [S]? {
  from symbols
  claim if result is some(rest) {
    start = symbols.size - rest.size - piece.size
    is_first_at(symbols, piece, start) and rest == symbols[start + piece.size..]
  } else {
    every start in 0..=symbols.size { not occurs_at(symbols, piece, start) }
  }

  if piece.size > max_short_piece {
    proof whole_overlaps_are_occurrences(symbols, piece)
    start = try piece_search.first_start(symbols, piece)
    return symbols[start + piece.size..]
  }

  for start in 0..symbols.size - piece.size + 1 {
    if symbols[start..].starts_with(piece) { return symbols[start + piece.size..] }
  }

  none
}

// Whether the symbols are the pieces in order, with any run between each two.
pub spec fn pieces_fit<S: Exact + Equal>(pieces: [List<S>], symbols: [S]) -> Bool {
  // This saves a caller's proof from guessing where the ending starts.
  claim if pieces.size == 2 {
    start = symbols.size - pieces[1].size
    result
      == (occurs_at(symbols, pieces[0], 0)
        and occurs_at(symbols, pieces[1], start)
        and pieces[0].size <= start)
  }

  if pieces.size <= 1 { return pieces.size == 1 and symbols == pieces[0] }
  occurs_at(symbols, pieces[0], 0)
    and any start in pieces[0].size..=symbols.size { pieces_fit(pieces[1..], symbols[start..]) }
}

pub spec fn occurs_at<S: Exact + Equal>(symbols: [S], piece: [S], start: Int) -> Bool {
  0 <= start <= symbols.size - piece.size and symbols[start..start + piece.size] == piece
}

pub spec fn occurs_in<S: Exact + Equal>(symbols: [S], piece: [S]) -> Bool {
  any start in 0..=symbols.size { occurs_at(symbols, piece, start) }
}
