// This file is only here for its proofs. It has no "pub module" line, so the package's users can't
// import it.

// These cover the whole package. They're here, and not in fragments.stet, so that they ask for no
// proofs from the programs that import the package.
must not panic
must terminate

import ./fragments { Entry, FragmentMap, Marks, Pattern }
import ./inner/pattern
import ./inner/rotation { Prefix, Rotation }

// `get` returns a place, so it can't have claims of its own.
fn read_value<S: Key + Ordered + Copy + Owned, V: Owned>(
  map: FragmentMap<S, V>,
  key: [S],
) -> read V? {
  from map
  claim identical(result, map.value_of(key))

  map.get(key)
}

fn edit_value<S: Key + Ordered + Copy + Owned, V: Owned>(
  edit map: FragmentMap<S, V>,
  key: [S],
  take new_value: V,
) {
  claim if (old map).has(key) {
    identical(map.value_of(key), some(old new_value))
  } else {
    map.value_of(key) is none
  }

  claim map.differs_only_at(key, old map) and map.size() == (old map).size()

  if edit map.get(key) is some(value) { value = new_value }
}

// The next three are about the harm that a user would see, and don't rely on what `fits` means.

// A key that was just stored is found by any part of it, whatever its symbols are.
pub fn put_then_search(edit map: FragmentMap<u8, Int>, key: [u8], start: Size, end: Size) -> Bool {
  require start <= end <= key.size
  claim result

  map.put(key, 1)
  is_listed(map.starting_with(key[..end]), key)
    and is_listed(map.ending_with(key[start..]), key)
    and is_listed(map.containing(key[start..end]), key)
}

// No pattern finds a key that was just removed.
pub fn remove_then_search(edit map: FragmentMap<u8, Int>, key: [u8], wanted: Pattern<u8>) -> Bool {
  claim not result

  map.remove(key)
  is_listed(map.matching(wanted), key)
}

// A key that's found is long enough to give each piece symbols of its own.
pub fn search_for_overlap(map: FragmentMap<u8, Int>, wanted: Pattern<u8>) -> List<Entry<u8, Int>> {
  claim every entry in result { entry.key.size >= wanted.pieces.sum(piece => piece.size) }

  found = map.matching(wanted)
  prove every entry in found { pattern.has_every_piece(wanted.pieces, entry.key) } by {
    pattern.match_has_every_piece(wanted.pieces, entry.key)
  }

  found
}

fn is_listed(entries: [Entry<u8, Int>], key: [u8]) -> Bool {
  entries.any(entry => entry.key == key)
}

// The index counts a piece by the rotations that start with it. This shows that those are just the
// places where a key has the piece, so a slip in `starts_with` can't loosen the limit on a search.
proof fn rotations_are_occurrences<S: Equal>(key: [S], offset: Size, piece: [S], ending: [S]) {
  spec turned = Rotation.of(key, offset)

  require offset <= key.size

  claim turned.starts_with(:inside(piece)) == pattern.occurs_at(key, piece, offset)
  claim turned.starts_with(:across(ending, piece))
    == (key[offset..] == ending and pattern.occurs_at(key[..offset], piece, 0))
}

// A generic function is proved for the types that it's called with, so these make every call.

pub data Stop { line: Int, name: Text }
Stop is Ordered

pub data Part { name: Text, prices: List<F64> }
pub unique type Ticket { number: Int }

pub fn with_bytes(edit map: FragmentMap<u8, Int>, key: [u8], wildcard: u8) {
  call_everything(edit map, key, wildcard, 0, 1)
}

pub fn with_numbers(edit map: FragmentMap<Int, Int>, key: [Int], wildcard: Int) {
  call_everything(edit map, key, wildcard, 0, 1)
}

pub fn with_words(edit map: FragmentMap<Text, Int>, key: [Text], wildcard: Text) {
  call_everything(edit map, key, wildcard, 0, 1)
}

pub fn with_text_values(
  edit map: FragmentMap<Char, Text>,
  key: [Char],
  wildcard: Char,
  a: Text,
  b: Text,
) {
  call_everything(edit map, key, wildcard, a, b)
}

// A float needn't equal itself.
pub fn with_record_values(
  edit map: FragmentMap<u8, Part>,
  key: [u8],
  wildcard: u8,
  a: Part,
  b: Part,
) {
  call_everything(edit map, key, wildcard, a, b)
}

// A stored none mustn't be taken for a missing key.
pub fn with_optional_values(
  edit map: FragmentMap<u8, Int?>,
  key: [u8],
  wildcard: u8,
  a: Int?,
  b: Int?,
) {
  call_everything(edit map, key, wildcard, a, b)
}

pub fn with_unique_values(
  edit map: FragmentMap<Stop, Ticket>,
  key: [Stop],
  wildcard: Stop,
  take a: Ticket,
  take b: Ticket,
) {
  call_everything(edit map, key, wildcard, a, b)
}

fn call_everything<S: Key + Ordered + Copy + Owned, V: Owned>(
  edit map: FragmentMap<S, V>,
  key: [S],
  wildcard: S,
  take first: V,
  take second: V,
) {
  proof rotations_are_occurrences(key, 0, key, key)  // This has it proved for each type of symbol.
  _ = if map.has(key) { map.remove(key) } else { map.put(key, first) }
  edit_value(edit map, key, second)
  _ = (read_value(map, key), map.size(), map.is_empty())
  _ = (map.starting_with(key), map.ending_with(key), map.containing(key), map.entries())
  if map.matching(Pattern.parse(key, wildcard)).is_empty() { map = FragmentMap.new() }
  _ = map.matching(Pattern.of_parts([:plain(key.list()), :any_symbol]))
  [a, b, c, d, e, f, g, ..] = key else return
  _ = map.matching(Pattern.typed(key, Marks.new(a, b, c, d, e, f, g))) catch _ { return }
}
