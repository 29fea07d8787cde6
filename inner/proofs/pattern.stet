// Why a pattern's pieces turn away no key that its tokens match.

part of pattern

// The pieces match all that the tokens do, and unless there's a blank, nothing else.
spec fn pieces_stand_in<S: Equal + Copy + Owned>(
  pieces: [List<S>],
  tokens: [Token<S>],
  symbols: [S],
) -> Bool {
  if tokens_fit(tokens, symbols) { return pieces_fit(pieces, symbols) }
  not pieces_fit(pieces, symbols) or any next in tokens { next is :blank(_) }
}

proof fn stretches_fit<S: Equal + Copy + Owned>(begun: [S], tokens: [Token<S>], symbols: [S]) {
  spec by_tokens = occurs_at(symbols, begun, 0) and tokens_fit(tokens, symbols[begun.size..])
  spec by_pieces = pieces_fit(stretches(begun, tokens), symbols)

  decreases tokens.size

  claim if by_tokens { by_pieces }
  claim if by_pieces and not by_tokens {
    any next in tokens { next is :blank(_) }
  }

  if tokens.size == 0 { return }
  if tokens[0] is :plain(symbol) {
    stretches_fit(begun + [symbol], tokens[1..], symbols)
  } else {
    prove every start in 0..=symbols.size {
      pieces_stand_in(stretches([], tokens[1..]), tokens[1..], symbols[start..])
    } by {
      stretches_fit([], tokens[1..], symbols[start..])
    }
  }
}
