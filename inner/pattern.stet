// Wildcard patterns over any type of symbol.
//
// A pattern keeps its wildcards and blanks apart from its symbols, so no symbol is special.

part proofs/pattern

import ./parts { Part, parts_fit, tokens_of }
import ./piece_search
import ./token { Token }
import ./typed { Marks, Mistake }

// Up to this size, trying a piece at each position is quicker than building a table for it.
const max_short_piece = 16

// Literal pieces, with a wildcard between each piece and the next. A wildcard stands for any run of
// symbols, even an empty one. So `a*b*` has the pieces "a", "b" and "".
//
// A blank ends a piece too, so `a?b*` has the same pieces, and its tokens narrow what they match.
pub type Pattern<S: Equal + Copy + Owned> {
  pub readonly pieces: List<List<S>>,
  tokens: List<Token<S>>? = none,  // Only a pattern that has a blank needs these.
} where pieces.size > 0

Pattern is Equal

// Returns the pattern that has a wildcard between each of these pieces and the next. Every symbol
// in a piece stands for itself. Begin or end with an empty piece to leave that end open.
pub fn Pattern.of_pieces(pieces: [[S]]) -> Pattern<S> {
  require pieces.size > 0
  claim result.pieces == pieces and result.tokens is none

  Pattern { pieces: pieces.map(piece => piece.list()) }
}

// Returns the pattern in which each `wildcard` among the symbols is a wildcard. To search for that
// symbol itself, choose another wildcard or use `of_pieces`.
pub fn Pattern.parse(symbols: [S], wildcard: S) -> Pattern<S> {
  claim result.pieces == symbols.split_where(symbol => symbol == wildcard) and result.tokens is none

  Pattern.of_pieces(symbols.split_where(symbol => symbol == wildcard))
}

// Returns the pattern that has these parts, in order. With none, it matches only the empty key.
pub fn Pattern.of_parts<S: Key + Ordered>(parts: [Part<S>]) -> Pattern<S> {
  claim every symbols: List<S> { result.accepts(symbols) == parts_fit(parts, symbols) }

  var tokens = List<Token<S>>()
  for at, part in parts {
    invariant every symbols: List<S> {
      token.fits(tokens, symbols) == parts_fit(parts[..at], symbols)
    }

    more = tokens_of(part)
    prove every symbols: List<S> {
      token.fits(tokens + more, symbols) == parts_fit(parts[..at + 1], symbols)
    } by {
      token.joined_tokens_share_no_symbol(tokens, more, symbols)
    }

    tokens.append(more)
  }

  Pattern.of_tokens(tokens)
}

// Reads a pattern that was typed with these marks, such as `M[68]-?*` with `byte_marks`. Fails with
// the first mistake that's met from the left.
pub fn Pattern.typed<S: Key + Ordered>(text: [S], marks: Marks<S>) -> Pattern<S> fails Mistake {
  claim every key: List<S> {
    if typed.is_escaped_form(text, key, marks) {
      succeeds and every symbols: List<S> { result.accepts(symbols) == (symbols == key) }
    }
  }

  // This saves a caller's proof from guessing the key.
  claim if typed.is_all_escaped(text, marks) { succeeds }

  tokens = typed.tokens(text, marks)
  prove every key: List<S> {
    every symbols: List<S> {
      if token.spell(tokens, key) { token.fits(tokens, symbols) == (symbols == key) }
    }
  } by {
    token.plain_tokens_fit_themselves(tokens, key, symbols)
  }

  Pattern.of_tokens(tokens)
}

fn Pattern.of_tokens(tokens: [Token<S>]) -> Pattern<S> {
  claim every symbols: List<S> { result.accepts(symbols) == token.fits(tokens, symbols) }
  claim result.pieces == stretches([], tokens)
  claim result.has_blank() == any next in tokens { next is :blank(_) }

  var pieces = List<List<S>>(), begun = List<S>()
  for at, next in tokens {
    invariant pieces + stretches(begun, tokens[at..]) == stretches([], tokens)

    if next is :plain(symbol) { begun.push(symbol) } else { pieces.push(replace(edit begun, [])) }
  }

  pieces.push(begun)
  prove every symbols: List<S> { pieces_stand_in(pieces, tokens, symbols) } by {
    stretches_fit([], tokens, symbols)
  }

  if not tokens.any(next => next is :blank(_)) { return Pattern { pieces } }
  Pattern { pieces, tokens: tokens.list() }
}

internal fn Pattern.has_blank(self) -> Bool { @tokens is not none }

// Returns true if the pattern matches the whole of `symbols`.
pub fn Pattern.matches(self, symbols: [S]) -> Bool {
  claim result == @accepts(symbols)

  @pieces_match(symbols) and (@tokens is not some(tokens) or token.matches(tokens, symbols))
}

// Returns true if the pattern would match with a wildcard in place of each blank.
fn Pattern.pieces_match(self, symbols: [S]) -> Bool {
  claim result == fits(@pieces, symbols)

  last = @pieces.size - 1
  if last == 0 { return symbols == @pieces[0] }

  // Each piece takes the earliest place that it can, which leaves the most room for the others.
  var rest = symbols.strip_prefix(@pieces[0]) else return false
  for at in 1..last {
    invariant fits(@pieces, symbols) == fits_after_gap(@pieces[at..], rest)

    proof earliest_is_best(@pieces[at..], rest)
    rest = after_first(rest, @pieces[at]) else return false
  }

  rest.ends_with(@pieces[last])
}

// Returns a pattern that means the same, with one wildcard for each run of them. Each of its middle
// pieces uses up a symbol, so trying it on a short key is quick however long the pattern is.
pub fn simplified<S: Equal + Copy + Owned>(pattern: Pattern<S>) -> Pattern<S> {
  claim every symbols: List<S> { result.accepts(symbols) == pattern.accepts(symbols) }

  last = pattern.pieces.size - 1
  var pieces = List<List<S>>()
  for at, piece in pattern.pieces {
    invariant every symbols: List<S> {
      fits(pieces + pattern.pieces[at..], symbols) == fits(pattern.pieces, symbols)
    }

    if 0 < at < last and piece.is_empty() {
      proof empty_middle_changes_nothing(pieces, pattern.pieces[at..])
      continue
    }

    pieces.push(piece)
  }

  Pattern { pieces, tokens: pattern.tokens.map(tokens => token.simplified(tokens)) }
}

// Returns what follows the first occurrence of `piece`, or none if it doesn't occur.
fn after_first<S: Equal>(symbols: [S], piece: [S]) -> [S]? {
  from symbols
  claim if result is some(rest) {
    start = symbols.size - rest.size - piece.size
    is_first_at(symbols, piece, start) and rest == symbols[start + piece.size..]
  } else {
    every start in 0..=symbols.size { not occurs_at(symbols, piece, start) }
  }

  if piece.size > max_short_piece {
    proof whole_overlaps_are_occurrences(symbols, piece)
    start = try piece_search.first_start(symbols, piece)
    return symbols[start + piece.size..]
  }

  for start in 0..symbols.size - piece.size + 1 {
    if symbols[start..].starts_with(piece) { return symbols[start + piece.size..] }
  }

  none
}

// What it means to match.
pub spec fn Pattern.accepts(self, symbols: [S]) -> Bool {
  fits(@pieces, symbols) and (@tokens is not some(tokens) or token.fits(tokens, symbols))
}

// The stretches of plain symbols between the other tokens. The first of them continues `begun`.
spec fn stretches<S: Equal + Copy + Owned>(begun: [S], tokens: [Token<S>]) -> [List<S>] {
  decreases tokens.size
  claim result.size > 0

  if tokens.size == 0 { return [begun] }
  if tokens[0] is :plain(symbol) { return stretches(begun + [symbol], tokens[1..]) }
  [begun] + stretches([], tokens[1..])
}

// Whether the symbols are the pieces in order, with any run between each two.
pub spec fn fits<S: Exact + Equal>(pieces: [List<S>], symbols: [S]) -> Bool {
  // This saves a caller's proof from guessing where the ending starts.
  claim if pieces.size == 2 {
    start = symbols.size - pieces[1].size
    result
      == (occurs_at(symbols, pieces[0], 0)
        and occurs_at(symbols, pieces[1], start)
        and pieces[0].size <= start)
  }

  if pieces.size <= 1 { return pieces.size == 1 and symbols == pieces[0] }
  occurs_at(symbols, pieces[0], 0)
    and any start in pieces[0].size..=symbols.size { fits(pieces[1..], symbols[start..]) }
}

pub spec fn occurs_at<S: Exact + Equal>(symbols: [S], piece: [S], start: Int) -> Bool {
  0 <= start <= symbols.size - piece.size and symbols[start..start + piece.size] == piece
}

pub spec fn occurs_in<S: Exact + Equal>(symbols: [S], piece: [S]) -> Bool {
  any start in 0..=symbols.size { occurs_at(symbols, piece, start) }
}
