// Matches a pattern that's written out in full, with a token for each symbol, blank and wildcard.

part proofs/token

import ./blank { Blank }

pub type Token<S: Equal + Copy + Owned> = plain(S) | blank(Blank<S>) | wildcard

// Returns true if the tokens match the whole of `symbols`.
//
// When they stop matching, the latest wildcard takes one more symbol. An earlier one never has to,
// so no token is tried twice on the same symbol.
pub fn tokens_match<S: Equal + Copy + Owned>(tokens: [Token<S>], symbols: [S]) -> Bool {
  claim result == tokens_fit(tokens, symbols)

  // These are the first token and the first symbol after the latest wildcard, or 0 before any.
  var first = 0, start = 0
  loop {
    invariant if first == 0 {
      start == 0
    } else {
      tokens_fit(tokens, symbols) == fits_from(tokens[first..], symbols, start)
    }

    decreases tokens.size - first + symbols.size - start

    size = matched_size(tokens[first..], symbols[start..])
    proof what_a_try_shows(tokens[first..], symbols, start, size)
    if tokens.get(first + size) is some(:wildcard) {
      first += size + 1
      start += size
    } else if start + size == symbols.size {
      return first + size == tokens.size
    } else if first > 0 {
      start += 1
    } else {
      return false
    }
  }
}

// Returns tokens that mean the same, with one wildcard for each run of them.
pub fn without_repeated_wildcards<S: Equal + Copy + Owned>(tokens: [Token<S>]) -> List<Token<S>> {
  claim every symbols: List<S> { tokens_fit(result, symbols) == tokens_fit(tokens, symbols) }

  var kept = List<Token<S>>()
  for at, token in tokens {
    invariant every symbols: List<S> {
      tokens_fit(kept + tokens[at..], symbols) == tokens_fit(tokens, symbols)
    }

    if token is :wildcard and tokens.get(at + 1) is some(:wildcard) {
      prove every symbols: List<S> {
        tokens_fit(kept + tokens[at..], symbols) == tokens_fit(kept + tokens[at + 1..], symbols)
      } by {
        two_wildcards_are_one(kept, tokens[at..], symbols)
      }

      continue
    }

    kept.push(token)
  }

  kept
}

// Returns how many of the first tokens each take the symbol at the same position.
fn matched_size<S: Equal + Copy + Owned>(tokens: [Token<S>], symbols: [S]) -> Size {
  claim agree(tokens, symbols, result)
  claim result == min(tokens.size, symbols.size) or not tokens[result].can_be(symbols[result])

  most = min(tokens.size, symbols.size)
  for at in 0..most {
    if not tokens[at].takes(symbols[at]) { return at }
  }

  most
}

// Returns true if the token stands for exactly one symbol, which may be this one.
fn Token.takes(self, symbol: S) -> Bool {
  claim result == @can_be(symbol)

  match self {
    :plain(own) => own == symbol
    :blank(blank) => blank.allows(symbol)
    :wildcard => false
  }
}

// What it means to match: each token takes its own symbols, in order, and none is left over.
pub spec fn tokens_fit<S: Equal + Copy + Owned>(tokens: [Token<S>], symbols: [S]) -> Bool {
  if tokens.size == 0 { return symbols.size == 0 }
  if tokens[0] is :wildcard {
    any start in 0..=symbols.size { tokens_fit(tokens[1..], symbols[start..]) }
  } else {
    symbols.size > 0 and tokens[0].can_be(symbols[0]) and tokens_fit(tokens[1..], symbols[1..])
  }
}

pub spec fn Token.can_be(self, symbol: S) -> Bool {
  (self is :plain(own) and own == symbol) or (self is :blank(blank) and blank.is_allowed(symbol))
}

pub spec fn spell<S: Equal + Copy + Owned>(tokens: [Token<S>], stretch: [S]) -> Bool {
  tokens.size == stretch.size
    and every at, token in tokens { token is :plain(own) and own == stretch[at] }
}
