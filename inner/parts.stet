// The parts that a caller builds a pattern from, and what they mean.

import ./blank { Blank, Member, is_in_choice }
import ./token { Token, tokens_fit }

// All but `plain` and `wildcard` are blanks.
pub type Part<S> =
  | plain(List<S>)
  | any_symbol
  | one_of(List<Member<S>>)
  | outside(List<Member<S>>)
  | wildcard

pub fn tokens_of<S: Key + Ordered + Copy + Owned>(part: Part<S>) -> List<Token<S>> {
  claim every symbols: List<S> { tokens_fit(result, symbols) == part.covers(symbols) }

  match part {
    :plain(stretch) => {
      tokens = stretch.map(symbol => Token.plain(symbol))
      prove every symbols: List<S> { tokens_fit(tokens, symbols) == (symbols == stretch) } by {
        token.plain_tokens_fit_themselves(tokens, stretch, symbols)
      }

      tokens
    }
    :any_symbol => [:blank(Blank.any_symbol())]
    :one_of(members) => [:blank(Blank.new(members, is_outside: false))]
    :outside(members) => [:blank(Blank.new(members, is_outside: true))]
    :wildcard => [:wildcard]
  }
}

// What parts mean: the symbols can be cut into one stretch for each part, in order.
pub spec fn parts_fit<S: Ordered>(parts: [Part<S>], symbols: [S]) -> Bool {
  // These save a caller's proof from guessing the cut, where it's at either end.
  claim if parts.size == 1 { result == parts[0].covers(symbols) }
  claim if parts is [first, :wildcard] and first.covers(symbols) { result }

  last = parts.size - 1
  if last < 0 { return symbols.size == 0 }
  any cut in 0..=symbols.size {
    parts_fit(parts[..last], symbols[..cut]) and parts[last].covers(symbols[cut..])
  }
}

pub spec fn Part.covers<S: Ordered>(self, symbols: [S]) -> Bool {
  match self {
    :plain(stretch) => symbols == stretch
    :any_symbol => symbols.size == 1
    :one_of(members) => symbols.size == 1 and is_in_choice(symbols[0], members)
    :outside(members) => symbols.size == 1 and not is_in_choice(symbols[0], members)
    :wildcard => true
  }
}
