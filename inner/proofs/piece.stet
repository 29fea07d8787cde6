// Why it's safe for each piece to take the earliest place that it can.

part of piece

// Whether the symbols match a wildcard that's followed by these pieces.
spec fn fits_after_gap<S: Exact + Equal>(pieces: [List<S>], symbols: [S]) -> Bool {
  any start in 0..=symbols.size { pieces_fit(pieces, symbols[start..]) }
}

spec fn is_first_at<S: Exact + Equal>(symbols: [S], piece: [S], start: Int) -> Bool {
  occurs_at(symbols, piece, start)
    and every earlier in 0..start { not occurs_at(symbols, piece, earlier) }
}

proof fn earliest_is_best<S: Exact + Equal>(pieces: [List<S>], symbols: [S]) {
  require pieces.size >= 2
  claim if fits_after_gap(pieces, symbols) {
    any start in 0..=symbols.size { occurs_at(symbols, pieces[0], start) }
  }

  claim every start in 0..=symbols.size {
    if is_first_at(symbols, pieces[0], start) {
      fits_after_gap(pieces, symbols)
        == fits_after_gap(pieces[1..], symbols[start + pieces[0].size..])
    }
  }

  prove every start in 0..=symbols.size {
    every other in 0..=symbols.size {
      if is_first_at(symbols, pieces[0], start) and pieces_fit(pieces, symbols[other..]) {
        fits_after_gap(pieces[1..], symbols[start + pieces[0].size..])
      }
    }
  } by {
    prove occurs_at(symbols, pieces[0], other)
    prove every next in pieces[0].size..=symbols.size - other {
      if pieces_fit(pieces[1..], symbols[other..][next..]) {
        fits_after_gap(pieces[1..], symbols[start + pieces[0].size..])
      }
    } by {
      gap_can_grow(pieces[1..], symbols, start + pieces[0].size, other + next)
    }
  }
}

proof fn gap_can_grow<S: Exact + Equal>(pieces: [List<S>], symbols: [S], early: Int, late: Int) {
  require 0 <= early <= late <= symbols.size, pieces_fit(pieces, symbols[late..])
  claim fits_after_gap(pieces, symbols[early..])
}

// Whether the symbols have the pattern's two ends and all of its pieces, and room for them side by
// side.
pub spec fn has_every_piece<S: Exact + Equal>(pieces: [List<S>], symbols: [S]) -> Bool {
  if pieces.size == 0 { return false }
  ending = pieces[pieces.size - 1]
  occurs_at(symbols, pieces[0], 0)
    and occurs_at(symbols, ending, symbols.size - ending.size)
    and (pieces.size == 1 or pieces[0].size + ending.size <= symbols.size)
    and pieces.sum(piece => piece.size) <= symbols.size
    and every piece in pieces { occurs_in(symbols, piece) }
}

pub proof fn match_has_every_piece<S: Exact + Equal>(pieces: [List<S>], symbols: [S]) {
  require pieces_fit(pieces, symbols)
  claim has_every_piece(pieces, symbols)

  if pieces.size > 1 {
    prove every start in pieces[0].size..=symbols.size {
      if pieces_fit(pieces[1..], symbols[start..]) { has_every_piece(pieces, symbols) }
    } by {
      match_has_every_piece(pieces[1..], symbols[start..])
      prove every piece in pieces[1..] { occurs_in(symbols, piece) } by {
        occurs_in_the_whole(symbols, start, piece)
      }
    }
  }
}

proof fn occurs_in_the_whole<S: Exact + Equal>(symbols: [S], skipped: Int, piece: [S]) {
  require 0 <= skipped <= symbols.size, occurs_in(symbols[skipped..], piece)
  claim occurs_in(symbols, piece)
}

pub proof fn lone_middle_is_anywhere<S: Equal>(pieces: [List<S>]) {
  require pieces.size == 3, pieces[0].size == 0, pieces[2].size == 0
  claim every symbols: List<S> { pieces_fit(pieces, symbols) == occurs_in(symbols, pieces[1]) }
}

proof fn empty_middle_changes_nothing<S: Equal>(before: [List<S>], after: [List<S>]) {
  require before.size > 0, after.size > 1, after[0].size == 0
  claim every symbols: List<S> {
    pieces_fit(before + after, symbols) == pieces_fit(before + after[1..], symbols)
  } by {
    empty_middle_fits_anywhere(before, after, symbols)
  }
}

proof fn empty_middle_fits_anywhere<S: Exact + Equal>(
  before: [List<S>],
  after: [List<S>],
  symbols: [S],
) {
  require before.size > 0, after.size > 1, after[0].size == 0
  claim pieces_fit(before + after, symbols) == pieces_fit(before + after[1..], symbols)

  if before.size > 1 {
    prove every start in 0..=symbols.size {
      pieces_fit(before[1..] + after, symbols[start..])
        == pieces_fit(before[1..] + after[1..], symbols[start..])
    } by {
      empty_middle_fits_anywhere(before[1..], after, symbols[start..])
    }
  } else {
    prove every start in 0..=symbols.size {
      if pieces_fit(after, symbols[start..]) {
        any later in start..=symbols.size { pieces_fit(after[1..], symbols[later..]) }
      }
    }
  }
}

proof fn whole_overlaps_are_occurrences<S: Exact + Equal>(symbols: [S], piece: [S]) {
  claim every start in 0..=symbols.size {
    occurs_at(symbols, piece, start)
      == piece_search.overlaps(symbols, start + piece.size, piece, piece.size)
  }
}
