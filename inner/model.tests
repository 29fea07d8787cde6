// Slow, plain versions of the spec's rules, for the other tests to compare with, and the keys that
// those tests share.

import ./blank { Member }
import ./parts { Part }

// A pattern written out in full, in which none is a wildcard.
pub type Written = List<u8?>

// Matches a symbol at a time, and tries every length for each wildcard.
pub fn plainly_matches<S: Equal>(written: [S?], key: [S]) -> Bool {
  [first, ..] = written else return key.is_empty()
  rest = written[1..]
  if first is some(symbol) {
    return key.first() == symbol and plainly_matches(rest, key[1..])
  }

  plainly_matches(rest, key) or (not key.is_empty() and plainly_matches(written, key[1..]))
}

// The same for a pattern with blanks. Each place that isn't a wildcard lists all that it allows.
pub fn plainly_fills<S: Equal>(places: [List<S>?], key: [S]) -> Bool {
  [first, ..] = places else return key.is_empty()
  rest = places[1..]
  if first is some(allowed) {
    return not key.is_empty() and allowed.has(key[0]) and plainly_fills(rest, key[1..])
  }

  plainly_fills(rest, key) or (not key.is_empty() and plainly_fills(places, key[1..]))
}

// Writes out a part as places, for keys that have only the symbols in `alphabet`.
pub fn places_of<S: Ordered + Copy + Owned>(part: Part<S>, alphabet: [S]) -> List<List<S>?> {
  match part {
    :plain(symbols) => symbols.map(symbol => some([symbol]))
    :any_symbol => [alphabet.list()]
    :one_of(members) => [alphabet.filter(symbol => is_listed(members, symbol))]
    :outside(members) => [alphabet.filter(symbol => not is_listed(members, symbol))]
    :wildcard => [none]
  }
}

pub fn is_listed<S: Ordered>(members: [Member<S>], symbol: S) -> Bool {
  members.any(member => match member {
    :symbol(listed) => listed == symbol
    :range(low, high) => not (symbol < low or high < symbol)
  })
}

// Builds a second Map, with every key under the name that a rename leaves it. Returns that, and the
// names that two keys would share, in order.
pub fn plainly_renamed<S: Key + Ordered + Copy + Owned>(
  plain: Map<List<S>, u8>,
  old_beginning: [S],
  new_beginning: [S],
) -> (Map<List<S>, u8>, List<List<S>>) {
  var renamed = Map<List<S>, u8>(), clashes = List<List<S>>()
  for key, value in plain {
    name = if key.strip_prefix(old_beginning) is some(rest) { new_beginning + rest } else { key }
    if renamed.put(name, value) is not none { clashes.push(name) }
  }

  (renamed, clashes.sorted())
}

pub fn stars_as_wildcards(text: [u8]) -> Written {
  text.map(symbol => if symbol == '*' { none } else { some(symbol) })
}

// Returns every sequence of these symbols, up to the given size.
pub fn all_words(alphabet: [u8], max_size: Size) -> List<List<u8>> {
  var words: List<List<u8>> = [[]], next = 0
  while next < words.size and words[next].size < max_size {
    for symbol in alphabet { words.push(words[next] + [symbol]) }
    next += 1
  }

  words
}

expect all_words("ab", 3).size == 15

// Returns 100,000 part codes, each of which has its own position in it.
pub fn many_codes() -> List<Text> { List.filled_by(100_000, n => "BLT-M8-{n.zero_pad(5)}-SS") }

// Generated keys are short and have only three letters, so that they often overlap.
pub type Letter = first | second | third
pub type Word = List<Letter> where it.size <= 5

// The bytes that an index might be tempted to reserve.
pub const tempting_bytes: [u8; 3] = [0, '*', 255]

// Writes a word with one of the symbols for each letter.
pub fn spelled_in<S: Copy + Owned>(symbols: [S; 3], word: [Letter]) -> List<S> {
  word.map(letter => copy symbols[Int(letter)])
}
