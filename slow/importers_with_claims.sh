#!/bin/sh
# Shows that a project that imports the package can prove claims of its own about each kind of
# search, with no steps, for each type of symbol at the end of this file. That has the package's
# claims proved again, for the project's types.
#
# Each is proved with --fresh, since an importer doesn't have our cache. With it, stet would also take
# a project for an edit of the last one, and cut its search short.
set -eu
. slow/helpers.sh

# Takes a type of symbol, a type of value, a value and a search.
expect_key_is_found() {
  expect_proved "$4, from $1 to $2" --fresh <<END
import parts/fragments { FragmentMap }

fn finds(edit map: FragmentMap<$1, $2>, key: [$1]) -> Bool {
  claim result

  map.put(key, $3)
  map.$4(key).any(entry => entry.key == key)
}

fn main() {
  var map = FragmentMap<$1, $2>.new()
  Console.print("{finds(edit map, [])}")
}
END
}

# Takes a type of symbol and a type of value, and relies on the answer of each call that a map has.
expect_every_call_is_known() {
  expect_proved "every call, from $1 to $2" --fresh <<END
import parts/fragments { FragmentMap, Marks, Pattern }

type Symbol = $1
type Value = $2
type Catalog = FragmentMap<Symbol, Value>

fn by_beginning(edit map: Catalog, key: [Symbol], value: Value) -> Bool {
  claim result

  map.put(key, value)
  map.starting_with(key).any(entry => entry.key == key)
}

fn by_ending(edit map: Catalog, key: [Symbol], value: Value) -> Bool {
  claim result

  map.put(key, value)
  map.ending_with(key).any(entry => entry.key == key)
}

fn by_fragment(edit map: Catalog, key: [Symbol], value: Value) -> Bool {
  claim result

  map.put(key, value)
  map.containing(key).any(entry => entry.key == key)
}

fn among_all(edit map: Catalog, key: [Symbol], value: Value) -> Bool {
  claim result

  map.put(key, value)
  map.entries().any(entry => entry.key == key)
}

fn by_pattern(edit map: Catalog, key: [Symbol], value: Value, wanted: Pattern<Symbol>) -> Bool {
  claim result == wanted.matches(key)

  map.put(key, value)
  map.matching(wanted).any(entry => entry.key == key)
}

fn by_pieces(edit map: Catalog, key: [Symbol], value: Value) -> Bool {
  claim result

  map.put(key, value)
  map.matching(Pattern.of_pieces([key, []])).any(entry => entry.key == key)
}

fn by_parts(edit map: Catalog, key: [Symbol], value: Value) -> Bool {
  claim result

  map.put(key, value)
  map.matching(Pattern.of_parts([:plain(key.list()), :wildcard])).any(entry => entry.key == key)
}

fn by_choice(edit map: Catalog, symbol: Symbol, value: Value) -> Bool {
  claim result

  key: List<Symbol> = [symbol]
  map.put(key, value)
  map.matching(Pattern.of_parts([:one_of([:symbol(symbol)])])).any(entry => entry.key == key)
}

fn by_typing(symbol: Symbol, marks: Marks<Symbol>) -> Bool {
  claim succeeds and result

  Pattern<Symbol>.typed([marks.escape, symbol], marks).matches([symbol])
}

fn by_whole_key(edit map: Catalog, key: [Symbol], value: Value) -> Bool {
  claim result

  map.put(key, value)
  map.has(key) and map.get(key) == value
}

fn once_removed(edit map: Catalog, key: [Symbol], wanted: Pattern<Symbol>) -> Bool {
  claim not result

  map.remove(key)
  map.matching(wanted).any(entry => entry.key == key)
}

fn rename(edit map: Catalog, old_beginning: [Symbol], new_beginning: [Symbol]) {
  claim map.size() == (old map).size()

  map.rename(old_beginning, new_beginning)
}

fn main() {}
END
}

for symbol in Char Text u16 u32 'List<u8>' u8 Int Bool '(Int, Bool)'; do
  expect_key_is_found "$symbol" Int 1 starting_with
done

expect_key_is_found Char Text '"a"' starting_with
expect_key_is_found Char Int 1 ending_with
expect_key_is_found Char Int 1 containing

for symbol in Char Text u16 i16 u32 i32 'List<u8>' u8 Int; do
  expect_every_call_is_known "$symbol" Int
done

expect_every_call_is_known Char Text
