// Compares the package with a plain Map that's searched from end to end. These tests build maps
// with tiny leaves, so that a few keys make a deep tree. The examples, which need no private field,
// are in tests/.

import random
import ./inner/model { Letter, Word, spelled_in }
import ./tests/helpers { Stop, Ticket }

type Piece = List<Letter> where it.size <= 2
type Pieces = List<Piece> where 1 <= it.size <= 4
type Parts = List<PatternPart<Letter>> where it.size <= 5

type Step =
  | put(Word, u8)
  | remove(Word)
  | remove_present(u8)
  | set_present(u8, u8)
  | rename(Piece, Piece)
  | search(Pieces)
  | search_by_parts(Parts)

data Tree { label: Int, children: List<Tree> }
Tree is Ordered

// Returns the entries as the plain Map would list them, with a number for each value.
fn numbered<S: Copy + Owned, V>(
  entries: [Entry<S, V>],
  number_of: fn(V) -> u8,
) -> List<(List<S>, u8)> {
  entries.map(entry => (entry.key.list(), number_of(entry.value)))
}

fn part_in<S: Copy + Owned>(symbols: [S; 3], part: PatternPart<Letter>) -> PatternPart<S> {
  match part {
    :plain(word) => :plain(spelled_in(symbols, word))
    :any_symbol => :any_symbol
    :one_of(members) => :one_of(members.map(member => member_in(symbols, member)))
    :outside(members) => :outside(members.map(member => member_in(symbols, member)))
    :wildcard => :wildcard
  }
}

fn member_in<S: Copy + Owned>(symbols: [S; 3], member: ChoiceMember<Letter>) -> ChoiceMember<S> {
  match member {
    :symbol(letter) => :symbol(symbols[Int(letter)])
    :range(low, high) => :range(symbols[Int(low)], symbols[Int(high)])
  }
}

fn random_word(edit rng: random.Rng, max_size: Size) -> List<u8> {
  List.filled_by(rng.below(max_size + 1), _ => u8(rng.below(3)))
}

fn plain_results<S: Key + Ordered + Copy + Owned>(
  plain: Map<List<S>, u8>,
  pieces: [List<S>],
) -> List<(List<S>, u8)> {
  written = pieces.flat_map(piece => [none] + piece.map(symbol => some(symbol)))[1..].list()
  plain
    .filter_map((key, value) => {
      if model.plainly_matches(written, key) { some((key.list(), value)) } else { none }
    })
    .sorted()
}

// Compares a search with trying the plain matcher on every key.
fn expect_plain_results(map: FragmentMap<u8, u8>, plain: Map<List<u8>, u8>, pieces: [List<u8>]) {
  found = map.matching(Pattern.of_pieces(pieces.map(piece => piece[..])))
  expect numbered(found, value => value) == plain_results(plain, pieces)
}

// Renames a family in both maps, and compares the counts or the refusals.
fn expect_plain_rename<S: Key + Ordered + Copy + Owned, V: Owned>(
  edit map: FragmentMap<S, V>,
  edit plain: Map<List<S>, u8>,
  old_beginning: [S],
  new_beginning: [S],
) {
  (renamed, clashes) = model.plainly_renamed(plain, old_beginning, new_beginning)
  count = map.rename(old_beginning, new_beginning) catch taken {
    expect clashes.first() == taken.key
    return
  }

  expect clashes.is_empty()
  family_size = plain.count((key, _) => key.starts_with(old_beginning))
  expect count == if old_beginning == new_beginning { 0 } else { family_size }
  plain = renamed
}

// Takes the steps in a map and in a plain Map. Each of a step's letters stands for one of the
// symbols, and each of its numbers for a value, which the plain Map keeps as that number.
fn expect_like_a_map<S: Key + Ordered + Copy + Owned, V: Owned>(
  steps: [Step],
  symbols: [S; 3],
  value_of: fn(u8) -> V,
  number_of: fn(V) -> u8,
) {
  var map = FragmentMap<S, V> { index: Index.new(leaf_limit: 3), values: [] }
  var plain = Map<List<S>, u8>()
  for step in steps {
    match step {
      :put(word, number) => {
        key = spelled_in(symbols, word)
        expect map.put(key, value_of(number)).map(value => number_of(value))
          == plain.put(key, number)
      }
      :remove(word) => {
        key = spelled_in(symbols, word)
        expect map.remove(key).map(value => number_of(value)) == plain.swap_remove(key)
      }
      :remove_present(pick) => if not plain.is_empty() {
        key = plain.keys()[Int(pick) % plain.size]
        expect map.remove(key).map(value => number_of(value)) == plain.swap_remove(key)
        expect not map.has(key) and map.get(key) is none
      }
      :set_present(pick, number) => if not plain.is_empty() {
        key = plain.keys()[Int(pick) % plain.size]
        if edit map.get(key) is some(value) { value = value_of(number) }
        plain[key] = number
      }
      :rename(old_word, new_word) => {
        old_beginning = spelled_in(symbols, old_word)
        expect_plain_rename(edit map, edit plain, old_beginning, spelled_in(symbols, new_word))
      }
      :search(words) => {
        pieces = words.map(word => spelled_in(symbols, word))
        found = map.matching(Pattern.of_pieces(pieces.map(piece => piece[..])))
        expect numbered(found, number_of) == plain_results(plain, pieces)

        piece = pieces[0]
        expect numbered(map.starting_with(piece), number_of) == plain_results(plain, [piece, []])
        expect numbered(map.ending_with(piece), number_of) == plain_results(plain, [[], piece])
        expect numbered(map.containing(piece), number_of) == plain_results(plain, [[], piece, []])
      }
      :search_by_parts(lettered) => {
        parts = lettered.map(part => part_in(symbols, part))
        places = parts.flat_map(part => model.places_of(part, symbols))
        expected = plain.map((key, number) => (key.list(), number)).sorted()
        expect numbered(map.matching(Pattern.of_parts(parts)), number_of)
          == expected.filter(entry => model.plainly_fills(places, entry.0))
      }
    }

    expect map.size() == plain.size and map.is_empty() == plain.is_empty()
    for key, number in plain {
      expect map.get(key) is some(value) and number_of(value) == number
    }
  }

  expect numbered(map.entries(), number_of) == plain_results(plain, [[], []])
}

test "it behaves like a Map that's searched from end to end" (steps: List<Step>) {
  expect_like_a_map(steps, model.tempting_bytes, number => number, value => value)
}

test "it behaves like a Map with the least and greatest numbers, and values that are none" (
  steps: List<Step>,
) {
  expect_like_a_map<Int, u8?>(
    steps,
    [Int.max_value(), -1, Int.min_value()],
    number => if number == 0 { none } else { some(number) },
    value => value else 0,
  )
}

// ["a", "a"], ["aa"] and ["aa", ""] are three different keys.
test "it behaves like a Map with words that join alike, and values that are NaN" (
  steps: List<Step>,
) {
  expect_like_a_map<Text, F64>(
    steps,
    ["aa", "", "a"],
    number => if number == 0 { 0.0 / 0.0 } else { F64(number) },
    value => if value.is_nan() { 0 } else { u8(value.to_int() else panic("it was a u8")) },
  )
}

test "it behaves like a Map with characters, and values that own memory" (steps: List<Step>) {
  expect_like_a_map<Char, Text>(
    steps,
    ['\u{10FFFF}', 'é', '\0'],
    number => "x".repeat(Int(number)),
    value => u8(value.size),
  )
}

test "it behaves like a Map with records, and values that can't be copied" (steps: List<Step>) {
  expect_like_a_map<Stop, Ticket>(
    steps,
    [Stop { line: 1, name: "Mill" }, Stop { line: 1, name: "" }, Stop { line: -2, name: "Mill" }],
    number => Ticket { number },
    ticket => u8(ticket.number),
  )
}

test "it behaves like a Map with symbols that are lists or take no room" (steps: List<Step>) {
  expect_like_a_map<List<u8>, u8>(steps, [[0], [], [0, 0]], number => number, value => value)
  expect_like_a_map<(), u8>(steps, [(), (), ()], number => number, value => value)
}

// The prover doesn't know the order of a recursive type, so only this test covers one.
test "it behaves like a Map with symbols that are trees" (steps: List<Step>) {
  leaf = Tree { label: 0, children: [] }
  twig = Tree { label: 0, children: [leaf] }
  bough = Tree { label: 0, children: [twig, leaf] }
  expect_like_a_map<Tree, u8>(steps, [bough, leaf, twig], number => number, value => value)
}

test "every small pattern finds what the plain matcher does, before and after removals" {
  var map = FragmentMap<u8, u8>.new(), plain = Map<List<u8>, u8>()
  keys = model.all_words("abc", 4)
  for at, key in keys {
    map.put(key, u8(at))
    plain[key] = u8(at)
  }

  step = each(1, 2, 7)
  for at, key in keys {
    if at % step != 0 { expect map.remove(key) == plain.swap_remove(key) }
  }

  for text in model.all_words("ab*", 6) {
    expect_plain_results(map, plain, text.split('*').map(piece => piece.list()))
  }
}

test "every small rename, in every map of short keys, does what the plain one does" {
  words = model.all_words("ab", 2)
  chosen = each(0..128)  // It has a bit for each of the seven words.
  for old_beginning in words {
    for new_beginning in words {
      var map = FragmentMap<u8, u8> { index: Index.new(leaf_limit: 3), values: [] }
      var plain = Map<List<u8>, u8>()
      for at, key in words {
        if ((chosen >> at) & 1) == 1 { expect map.put(key, u8(at)) == plain.put(key, u8(at)) }
      }

      expect_plain_rename(edit map, edit plain, old_beginning, new_beginning)
      for fragment in words { expect_plain_results(map, plain, [[], fragment, []]) }
      expect map.size() == plain.size and map.values.size == plain.size
    }
  }
}

// Generated lists of steps are short, so this one makes the tree deep and then empties it.
test "searches stay right while a larger map grows and shrinks" (seed: u64) {
  var rng = random.new(seed), plain = Map<List<u8>, u8>()
  var map = FragmentMap<u8, u8> { index: Index.new(leaf_limit: 8), values: [] }
  for turn in 0..400 {
    if turn < 200 {
      key = random_word(edit rng, 8)
      expect map.put(key, u8(turn)) == plain.put(key, u8(turn))
    }

    if (turn >= 200 or turn % 3 == 0) and not plain.is_empty() {
      key = plain.keys()[rng.below(plain.size)]
      expect map.remove(key) == plain.swap_remove(key)
    }

    if turn % 20 == 0 {
      pieces = List.filled_by(1 + rng.below(4), _ => random_word(edit rng, 2))
      expect_plain_results(map, plain, pieces)
    }
  }

  expect map.is_empty() and map.entries().is_empty()
}
