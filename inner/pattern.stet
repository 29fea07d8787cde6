// How a pattern is made and used, for any type of symbol.
//
// A pattern keeps its wildcards and blanks apart from its symbols, so no symbol is special.

part proofs/pattern

import ./parts { Part, parts_fit, tokens_of }
import ./piece { occurs_at, pieces_fit, pieces_match, without_empty_middles }
import ./token { Token, tokens_fit, tokens_match, without_repeated_wildcards }
import ./typed { Marks, Mistake }

// A pattern is kept in two shapes, since the quick one can't express a blank.
//
// Its *pieces* are the stretches of plain symbols between its wildcards and blanks, so `a*b*` and
// `a?b*` both have "a", "b" and "". The index looks them up, and they're matched in linear time, as
// if each blank were a wildcard. Without a blank, they're the whole pattern.
//
// Its *tokens* spell out the blanks too, but matching them can take the key's length times the
// pattern's. So they're only tried on a key that the pieces have let through.
pub type Pattern<S: Equal + Copy + Owned> {
  pub readonly pieces: List<List<S>>,
  kind: Kind<S> = :without_blanks,
} where pieces.size > 0

Pattern is Equal

type Kind<S: Equal + Copy + Owned> = without_blanks | with_blanks(tokens: List<Token<S>>)

// Returns the pattern that has a wildcard between each of these pieces and the next. Every symbol
// in a piece stands for itself. Begin or end with an empty piece to leave that end open.
pub fn Pattern.of_pieces(pieces: [[S]]) -> Pattern<S> {
  require pieces.size > 0
  claim result.pieces == pieces and not has_blank(result)

  Pattern { pieces: pieces.map(piece => piece.list()) }
}

// Returns the pattern in which each `wildcard` among the symbols is a wildcard. To search for that
// symbol itself, choose another wildcard or use `of_pieces`.
pub fn Pattern.parse(symbols: [S], wildcard: S) -> Pattern<S> {
  claim result.pieces == symbols.split_where(symbol => symbol == wildcard) and not has_blank(result)

  Pattern.of_pieces(symbols.split_where(symbol => symbol == wildcard))
}

// Returns the pattern that has these parts, in order. With none, it matches only the empty key.
pub fn Pattern.of_parts<S: Key + Ordered>(parts: [Part<S>]) -> Pattern<S> {
  claim every symbols: List<S> { result.accepts(symbols) == parts_fit(parts, symbols) }

  var tokens = List<Token<S>>()
  for at, part in parts {
    invariant every symbols: List<S> {
      tokens_fit(tokens, symbols) == parts_fit(parts[..at], symbols)
    }

    more = tokens_of(part)
    prove every symbols: List<S> {
      tokens_fit(tokens + more, symbols) == parts_fit(parts[..at + 1], symbols)
    } by {
      token.joined_tokens_share_no_symbol(tokens, more, symbols)
    }

    tokens.append(more)
  }

  Pattern.of_tokens(tokens)
}

// Reads a pattern that was typed with these marks, such as `M[68]-?*` with `byte_marks`. Fails with
// the first mistake that's met from the left.
pub fn Pattern.typed<S: Key + Ordered>(text: [S], marks: Marks<S>) -> Pattern<S> fails Mistake {
  claim every key: List<S> {
    if typed.is_escaped_form(text, key, marks) {
      succeeds and every symbols: List<S> { result.accepts(symbols) == (symbols == key) }
    }
  }

  // This saves a caller's proof from guessing the key.
  claim if typed.is_all_escaped(text, marks) { succeeds }

  tokens = typed.tokens(text, marks)
  prove every key: List<S> {
    every symbols: List<S> {
      if token.spell(tokens, key) { tokens_fit(tokens, symbols) == (symbols == key) }
    }
  } by {
    token.plain_tokens_fit_themselves(tokens, key, symbols)
  }

  Pattern.of_tokens(tokens)
}

fn Pattern.of_tokens(tokens: [Token<S>]) -> Pattern<S> {
  claim every symbols: List<S> { result.accepts(symbols) == tokens_fit(tokens, symbols) }
  claim result.pieces == stretches([], tokens)
  claim has_blank(result) == any next in tokens { next is :blank(_) }

  var pieces = List<List<S>>(), begun = List<S>()
  for at, next in tokens {
    invariant pieces + stretches(begun, tokens[at..]) == stretches([], tokens)

    if next is :plain(symbol) { begun.push(symbol) } else { pieces.push(replace(edit begun, [])) }
  }

  pieces.push(begun)
  prove every symbols: List<S> { pieces_stand_in(pieces, tokens, symbols) } by {
    stretches_fit([], tokens, symbols)
  }

  if not tokens.any(next => next is :blank(_)) { return Pattern { pieces } }
  Pattern { pieces, kind: :with_blanks(tokens.list()) }
}

// This isn't a method, since the package's users would get it too.
pub fn has_blank<S: Equal + Copy + Owned>(pattern: Pattern<S>) -> Bool {
  pattern.kind is :with_blanks(_)
}

// Returns true if the pattern matches the whole of `symbols`.
pub fn Pattern.matches(self, symbols: [S]) -> Bool {
  claim result == @accepts(symbols)

  pieces_match(@pieces, symbols)
    and (@kind is not :with_blanks(tokens) or tokens_match(tokens, symbols))
}

// Returns a pattern that means the same, with one wildcard for each run of them. So trying it on a
// short key is quick, however long the pattern is.
internal fn Pattern.simplified(self) -> Pattern<S> {
  claim every symbols: List<S> { result.accepts(symbols) == @accepts(symbols) }

  pieces = without_empty_middles(@pieces)
  :with_blanks(tokens) = @kind else return Pattern { pieces }
  Pattern { pieces, kind: :with_blanks(without_repeated_wildcards(tokens)) }
}

// What it means to match.
pub spec fn Pattern.accepts(self, symbols: [S]) -> Bool {
  pieces_fit(@pieces, symbols)
    and (@kind is not :with_blanks(tokens) or tokens_fit(tokens, symbols))
}

// The stretches of plain symbols between the other tokens. The first of them continues `begun`.
spec fn stretches<S: Equal + Copy + Owned>(begun: [S], tokens: [Token<S>]) -> [List<S>] {
  decreases tokens.size
  claim result.size > 0

  if tokens.size == 0 { return [begun] }
  if tokens[0] is :plain(symbol) { return stretches(begun + [symbol], tokens[1..]) }
  [begun] + stretches([], tokens[1..])
}
