// This file is only here for its proofs. It has no "pub module" line, so the package's users can't
// import it.

// These cover the whole package. They're here, and not in fragments.stet, so that they ask for no
// proofs from the programs that import the package.
must not panic
must terminate

import ./fragments { Entry, FragmentMap, Pattern }
import ./inner/pattern
import ./inner/rotation { Prefix, Rotation }

// `get` returns a place, so it can't have claims of its own.
pub fn read_value(map: FragmentMap<u8, Int>, key: [u8]) -> Int? {
  claim result == map.value_of(key)

  map.get(key)
}

pub fn edit_value(edit map: FragmentMap<u8, Int>, key: [u8], new_value: Int) {
  claim map.value_of(key) == if (old map).has(key) { some(new_value) } else { none }
  claim map.differs_only_at(key, old map)

  if edit map.get(key) is some(value) { value = new_value }
}

// The next three are about the harm that a user would see, and don't rely on what `fits` means.

// A key that was just stored is found by any part of it, whatever its symbols are.
pub fn put_then_search(edit map: FragmentMap<u8, Int>, key: [u8], start: Size, end: Size) -> Bool {
  require start <= end <= key.size
  claim result

  map.put(key, 1)
  is_listed(map.starting_with(key[..end]), key)
    and is_listed(map.ending_with(key[start..]), key)
    and is_listed(map.containing(key[start..end]), key)
}

// No pattern finds a key that was just removed.
pub fn remove_then_search(edit map: FragmentMap<u8, Int>, key: [u8], wanted: Pattern<u8>) -> Bool {
  claim not result

  map.remove(key)
  is_listed(map.matching(wanted), key)
}

// A key that's found is long enough to give each piece symbols of its own.
pub fn search_for_overlap(map: FragmentMap<u8, Int>, wanted: Pattern<u8>) -> List<Entry<u8, Int>> {
  claim every entry in result { entry.key.size >= wanted.pieces.sum(piece => piece.size) }

  found = map.matching(wanted)
  prove every entry in found { pattern.has_every_piece(wanted.pieces, entry.key) } by {
    pattern.match_has_every_piece(wanted.pieces, entry.key)
  }

  found
}

fn is_listed(entries: [Entry<u8, Int>], key: [u8]) -> Bool {
  entries.any(entry => entry.key == key)
}

// The index counts a piece by the rotations that start with it. This shows that those are just the
// places where a key has the piece, so a slip in `starts_with` can't loosen the limit on a search.
pub proof fn rotations_are_occurrences(key: [u8], offset: Size, piece: [u8], ending: [u8]) {
  spec turned = Rotation.of(key, offset)

  require offset <= key.size

  claim turned.starts_with(:inside(piece)) == pattern.occurs_at(key, piece, offset)
  claim turned.starts_with(:across(ending, piece))
    == (key[offset..] == ending and pattern.occurs_at(key[..offset], piece, 0))
}

// A generic function is proved for the types that it's called with, so these make every call.

pub fn with_bytes(edit map: FragmentMap<u8, Int>, key: [u8], wildcard: u8) {
  call_everything(edit map, key, wildcard)
}

pub fn with_numbers(edit map: FragmentMap<Int, Int>, key: [Int], wildcard: Int) {
  call_everything(edit map, key, wildcard)
}

pub fn with_words(edit map: FragmentMap<Text, Int>, key: [Text], wildcard: Text) {
  call_everything(edit map, key, wildcard)
}

fn call_everything<S: Key + Ordered + Copy + Owned>(
  edit map: FragmentMap<S, Int>,
  key: [S],
  wildcard: S,
) {
  if map.has(key) { map.remove(key) } else { map.put(key, 0) }
  _ = (map.starting_with(key), map.ending_with(key), map.containing(key), map.entries())
  if map.matching(Pattern.parse(key, wildcard)).is_empty() { map = FragmentMap.new() }
}
