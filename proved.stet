// This file is only here for its proofs. It has no "pub module" line, so the package's users can't
// import it.

// These cover the whole package. They're here, and not in fragments.stet, so that they ask for no
// proofs from the programs that import the package.
must not panic
must terminate

import ./fragments { Entry, FragmentMap, Marks, Pattern, PatternPart }
import ./inner/parts { parts_fit }
import ./inner/piece { has_every_piece, match_has_every_piece, occurs_at }
import ./inner/rotation { Prefix, Rotation }
import ./inner/typed

// `get` returns a place, so it can't have claims of its own.
fn read_value<S: Key + Ordered + Copy + Owned, V: Owned>(
  map: FragmentMap<S, V>,
  key: [S],
) -> read V? {
  from map
  claim identical(result, map.value_of(key))

  map.get(key)
}

fn edit_value<S: Key + Ordered + Copy + Owned, V: Owned>(
  edit map: FragmentMap<S, V>,
  key: [S],
  take new_value: V,
) {
  claim if (old map).has(key) {
    identical(map.value_of(key), some(old new_value))
  } else {
    map.value_of(key) is none
  }

  claim map.differs_only_at(key, old map) and map.size() == (old map).size()

  if edit map.get(key) is some(value) { value = new_value }
}

// The next seven are about the harm that a user would see, and don't rely on what `accepts` means.

// A key that was just stored is found by any part of it, whatever its symbols are.
pub fn put_then_search(edit map: FragmentMap<u8, Int>, key: [u8], start: Size, end: Size) -> Bool {
  require start <= end <= key.size
  claim result

  map.put(key, 1)
  is_listed(map.starting_with(key[..end]), key)
    and is_listed(map.ending_with(key[start..]), key)
    and is_listed(map.containing(key[start..end]), key)
}

// No pattern finds a key that was just removed.
pub fn remove_then_search(edit map: FragmentMap<u8, Int>, key: [u8], wanted: Pattern<u8>) -> Bool {
  claim not result

  map.remove(key)
  is_listed(map.matching(wanted), key)
}

// A key is found under its new name if a rename succeeds, and under its old one if not.
pub fn rename_then_follow(
  edit map: FragmentMap<u8, Int>,
  old_beginning: [u8],
  new_beginning: [u8],
) {
  claim every rest: List<u8> {
    if (old map).value_of(old_beginning + rest) is some(value) {
      map.value_of(if succeeds { new_beginning + rest } else { old_beginning + rest }) == value
    }
  }

  map.rename(old_beginning, new_beginning)
}

// However a rename ends, it harms no key outside the family.
pub fn rename_beside(
  edit map: FragmentMap<u8, Int>,
  other: [u8],
  old_beginning: [u8],
  new_beginning: [u8],
) {
  claim if (old map).has(other) and not other.starts_with(old_beginning) {
    map.value_of(other) == (old map).value_of(other)
  }

  map.rename(old_beginning, new_beginning)
}

// A key that's found is long enough to give each piece symbols of its own.
pub fn search_for_overlap(map: FragmentMap<u8, Int>, wanted: Pattern<u8>) -> List<Entry<u8, Int>> {
  claim every entry in result { entry.key.size >= wanted.pieces.sum(piece => piece.size) }

  found = map.matching(wanted)
  prove every entry in found { has_every_piece(wanted.pieces, entry.key) } by {
    match_has_every_piece(wanted.pieces, entry.key)
  }

  found
}

// A key that's typed with each symbol escaped finds just itself, whatever the marks are.
pub fn put_then_type(
  edit map: FragmentMap<u8, Int>,
  key: [u8],
  text: [u8],
  marks: Marks<u8>,
) -> Bool {
  claim if typed.is_escaped_form(text, key, marks) { succeeds and result }

  map.put(key, 1)
  found = map.matching(Pattern.typed(text, marks))
  prove if found.size > 1 { found[0].key < found[1].key }
  found.size == 1 and found[0].key == key
}

// A key that's found has a symbol for each blank and each plain symbol. Only a wildcard takes more.
pub fn search_by_parts(
  map: FragmentMap<u8, Int>,
  parts: [PatternPart<u8>],
) -> List<Entry<u8, Int>> {
  from map
  claim every entry in result { has_room_for(parts, entry.key) }

  found = map.matching(Pattern.of_parts(parts))
  prove every entry in found { has_room_for(parts, entry.key) } by {
    match_has_room(parts, entry.key)
  }

  found
}

spec fn has_room_for(parts: [PatternPart<u8>], key: [u8]) -> Bool {
  needed = parts.sum(part => match part {
    :plain(stretch) => stretch.size
    :any_symbol | :one_of(_) | :outside(_) => 1
    :wildcard => 0
  })

  key.size == needed or (key.size > needed and any part in parts { part is :wildcard })
}

proof fn match_has_room(parts: [PatternPart<u8>], key: [u8]) {
  require parts_fit(parts, key)
  claim has_room_for(parts, key)

  last = parts.size - 1
  if last >= 0 {
    prove every cut in 0..=key.size {
      if parts_fit(parts[..last], key[..cut]) { has_room_for(parts[..last], key[..cut]) }
    } by {
      match_has_room(parts[..last], key[..cut])
    }
  }
}

fn is_listed(entries: [Entry<u8, Int>], key: [u8]) -> Bool {
  entries.any(entry => entry.key == key)
}

// The index counts a piece by the rotations that start with it. This shows that those are just the
// places where a key has the piece, so a slip in `starts_with` can't loosen the limit on a search.
proof fn rotations_are_occurrences<S: Equal>(key: [S], offset: Size, piece: [S], ending: [S]) {
  spec turned = Rotation.of(key, offset)

  require offset <= key.size

  claim turned.starts_with(:inside(piece)) == occurs_at(key, piece, offset)
  claim turned.starts_with(:across(ending, piece))
    == (key[offset..] == ending and occurs_at(key[..offset], piece, 0))
}

// A generic function is proved for the types that it's called with, so these make every call.

pub data Stop { line: Int, name: Text }
Stop is Ordered

pub data Part { name: Text, prices: List<F64> }
pub unique type Ticket { number: Int }

pub fn with_bytes(edit map: FragmentMap<u8, Int>, key: [u8], wildcard: u8) {
  call_everything(edit map, key, wildcard, 0, 1)
}

pub fn with_numbers(edit map: FragmentMap<Int, Int>, key: [Int], wildcard: Int) {
  call_everything(edit map, key, wildcard, 0, 1)
}

pub fn with_words(edit map: FragmentMap<Text, Int>, key: [Text], wildcard: Text) {
  call_everything(edit map, key, wildcard, 0, 1)
}

pub fn with_text_values(
  edit map: FragmentMap<Char, Text>,
  key: [Char],
  wildcard: Char,
  a: Text,
  b: Text,
) {
  call_everything(edit map, key, wildcard, a, b)
}

// A float needn't equal itself.
pub fn with_record_values(
  edit map: FragmentMap<u8, Part>,
  key: [u8],
  wildcard: u8,
  a: Part,
  b: Part,
) {
  call_everything(edit map, key, wildcard, a, b)
}

// A stored none mustn't be taken for a missing key.
pub fn with_optional_values(
  edit map: FragmentMap<u8, Int?>,
  key: [u8],
  wildcard: u8,
  a: Int?,
  b: Int?,
) {
  call_everything(edit map, key, wildcard, a, b)
}

pub fn with_unique_values(
  edit map: FragmentMap<Stop, Ticket>,
  key: [Stop],
  wildcard: Stop,
  take a: Ticket,
  take b: Ticket,
) {
  call_everything(edit map, key, wildcard, a, b)
}

fn call_everything<S: Key + Ordered + Copy + Owned, V: Owned>(
  edit map: FragmentMap<S, V>,
  key: [S],
  wildcard: S,
  take first: V,
  take second: V,
) {
  proof rotations_are_occurrences(key, 0, key, key)  // This has it proved for each type of symbol.
  _ = if map.has(key) { map.remove(key) } else { map.put(key, first) }
  edit_value(edit map, key, second)
  _ = (read_value(map, key), map.size(), map.is_empty())
  _ = (map.starting_with(key), map.ending_with(key), map.containing(key), map.entries())
  if map.matching(Pattern.parse(key, wildcard)).is_empty() { map = FragmentMap.new() }
  _ = map.matching(Pattern.of_parts([:plain(key.list()), :any_symbol]))
  _ = map.rename(key, [wildcard]) catch _ { return }
  [a, b, c, d, e, f, g, ..] = key else return
  _ = map.matching(Pattern.typed(key, Marks.new(a, b, c, d, e, f, g))) catch _ { return }
}
