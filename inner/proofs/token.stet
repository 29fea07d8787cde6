// Why only the latest wildcard ever has to take more symbols, and why tokens mean what their
// parts do.

part of token

// Whether the tokens match what's left of the symbols, from `start` or from some later position.
spec fn fits_from<S: Equal + Copy + Owned>(tokens: [Token<S>], symbols: [S], start: Int) -> Bool {
  0 <= start and any later in start..=symbols.size { tokens_fit(tokens, symbols[later..]) }
}

// Whether the first `size` tokens can be the first `size` symbols.
spec fn agree<S: Equal + Copy + Owned>(tokens: [Token<S>], symbols: [S], size: Int) -> Bool {
  0 <= size <= min(tokens.size, symbols.size)
    and every at in 0..size { tokens[at].can_be(symbols[at]) }
}

proof fn each_takes_one_symbol<S: Equal + Copy + Owned>(
  tokens: [Token<S>],
  symbols: [S],
  size: Int,
) {
  require 0 <= size <= tokens.size, every at in 0..size { tokens[at] is not :wildcard }
  claim tokens_fit(tokens, symbols)
    == (agree(tokens, symbols, size) and tokens_fit(tokens[size..], symbols[size..]))
  decreases size

  if size > 0 { each_takes_one_symbol(tokens, symbols, size - 1) }
}

proof fn what_a_try_shows<S: Equal + Copy + Owned>(
  tokens: [Token<S>],
  symbols: [S],
  start: Int,
  size: Int,
) {
  require 0 <= start <= symbols.size, agree(tokens, symbols[start..], size)
  claim tokens_fit(tokens, symbols[start..]) == tokens_fit(tokens[size..], symbols[start + size..])

  // Starting later can't help if there are no symbols to spare, or if a wildcard could take them.
  claim if start + size == symbols.size { not fits_from(tokens, symbols, start + 1) }
  claim if tokens.get(size) is some(:wildcard) {
    rest_fits = fits_from(tokens[size + 1..], symbols, start + size)
    tokens_fit(tokens, symbols[start..]) == rest_fits
      and fits_from(tokens, symbols, start) == rest_fits
  }

  prove every later in start..=symbols.size {
    if tokens_fit(tokens, symbols[later..]) {
      later + size <= symbols.size and tokens_fit(tokens[size..], symbols[later + size..])
    }
  } by {
    each_takes_one_symbol(tokens, symbols[later..], size)
  }

  if tokens.get(size) is some(:wildcard) {
    prove every at in 0..=symbols.size {
      tokens_fit(tokens[size..], symbols[at..]) == fits_from(tokens[size + 1..], symbols, at)
    }
  }
}

proof fn two_wildcards_are_one<S: Equal + Copy + Owned>(
  before: [Token<S>],
  after: [Token<S>],
  symbols: [S],
) {
  require after.size > 1, after[0] is :wildcard, after[1] is :wildcard
  claim tokens_fit(before + after, symbols) == tokens_fit(before + after[1..], symbols)

  if before.size > 0 {
    prove every start in 0..=symbols.size {
      tokens_fit(before[1..] + after, symbols[start..])
        == tokens_fit(before[1..] + after[1..], symbols[start..])
    } by {
      two_wildcards_are_one(before[1..], after, symbols[start..])
    }
  } else {
    prove every start in 0..=symbols.size {
      tokens_fit(after[1..], symbols[start..]) == fits_from(after[2..], symbols, start)
    }
  }
}

pub proof fn plain_tokens_fit_themselves<S: Equal + Copy + Owned>(
  tokens: [Token<S>],
  stretch: [S],
  symbols: [S],
) {
  require spell(tokens, stretch)
  claim tokens_fit(tokens, symbols) == (symbols == stretch)
}

pub spec fn fit_at_cut<S: Equal + Copy + Owned>(
  left: [Token<S>],
  right: [Token<S>],
  symbols: [S],
  cut: Int,
) -> Bool {
  0 <= cut <= symbols.size
    and tokens_fit(left, symbols[..cut])
    and tokens_fit(right, symbols[cut..])
}

pub proof fn joined_tokens_share_no_symbol<S: Equal + Copy + Owned>(
  left: [Token<S>],
  right: [Token<S>],
  symbols: [S],
) {
  claim tokens_fit(left + right, symbols)
    == any cut in 0..=symbols.size { fit_at_cut(left, right, symbols, cut) }

  if tokens_fit(left + right, symbols) { match_can_be_cut(left, right, symbols) }
  prove every cut in 0..=symbols.size {
    if fit_at_cut(left, right, symbols, cut) { tokens_fit(left + right, symbols) }
  } by {
    matches_can_be_joined(left, right, symbols, cut)
  }
}

proof fn match_can_be_cut<S: Equal + Copy + Owned>(
  left: [Token<S>],
  right: [Token<S>],
  symbols: [S],
) {
  require tokens_fit(left + right, symbols)
  claim any cut in 0..=symbols.size { fit_at_cut(left, right, symbols, cut) }

  if left.size > 0 {
    prove every size in 0..=symbols.size {
      if can_take(left[0], symbols, size) and tokens_fit(left[1..] + right, symbols[size..]) {
        any cut in 0..=symbols.size { fit_at_cut(left, right, symbols, cut) }
      }
    } by {
      match_can_be_cut(left[1..], right, symbols[size..])
    }
  }
}

proof fn matches_can_be_joined<S: Equal + Copy + Owned>(
  left: [Token<S>],
  right: [Token<S>],
  symbols: [S],
  cut: Int,
) {
  require fit_at_cut(left, right, symbols, cut)
  claim tokens_fit(left + right, symbols)

  if left.size > 0 {
    prove every size in 0..=cut {
      if can_take(left[0], symbols, size) and tokens_fit(left[1..], symbols[..cut][size..]) {
        tokens_fit(left + right, symbols)
      }
    } by {
      matches_can_be_joined(left[1..], right, symbols[size..], cut - size)
    }
  }
}

spec fn can_take<S: Equal + Copy + Owned>(token: Token<S>, symbols: [S], size: Int) -> Bool {
  token is :wildcard or (size == 1 and symbols.size > 0 and token.can_be(symbols[0]))
}
