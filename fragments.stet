// A changing map that finds keys by their beginning, ending, middle or a wildcard pattern.

pub module

import ./inner/index { Index, Slot }
import ./inner/pattern
import ./inner/search

// Literal pieces with wildcards between them. Make one with `Pattern.parse` or `Pattern.of_pieces`.
pub type Pattern<S: Equal + Copy + Owned> = pattern.Pattern<S>

// A map from sequences of symbols, S, to values, V. Text can be passed for a sequence of u8.
//
// Asking for `Key` rules out floats, since a NaN has no place in an order.
pub type FragmentMap<S: Key + Ordered + Copy + Owned, V: Owned> {
  index: Index<S>,
  values: List<V?>,  // Each value is at its key's slot.
}

// A key that a search found, and its value. Both are borrowed from the map.
pub data Entry<S, V> { key: [S], value: read V }

pub fn FragmentMap.new() -> FragmentMap<S, V> { FragmentMap { index: Index.new(), values: [] } }

// Returns the number of keys.
pub fn FragmentMap.size(self) -> Size { @index.size() }

pub fn FragmentMap.is_empty(self) -> Bool { @size() == 0 }

pub fn FragmentMap.has(self, key: [S]) -> Bool { @index.find(key) is not none }

// Returns the value of `key`, to read or edit in place, or none if the key isn't in the map.
pub fn FragmentMap.get(self, key: [S]) -> edit V? {
  slot = try @index.find(key)
  try @values[slot]
}

// Sets the value of `key`. Returns the value that it replaces, or none if the key is new.
pub fn FragmentMap.put(edit self, key: [S], take value: V) -> ignorable V? {
  slot = @index.find(key) else @index.add(key)
  if slot == @values.size { @values.push(none) }
  replace(edit @values[slot], value)
}

// Removes `key` and returns its value, or returns none if the key isn't in the map.
pub fn FragmentMap.remove(edit self, key: [S]) -> ignorable V? {
  slot = try @index.find(key)
  @index.remove(slot)
  @values[slot].take()
}

// Returns the entries whose keys match the pattern. Like every search, it lists each key once, in
// ascending order.
pub fn FragmentMap.matching(self, wanted: Pattern<S>) -> List<Entry<S, V>> {
  from self

  search.matching_slots(@index, wanted).map(slot => @entry(slot))
}

// Returns the entries whose keys start with `beginning`.
pub fn FragmentMap.starting_with(self, beginning: [S]) -> List<Entry<S, V>> {
  from self

  @matching(Pattern.of_pieces([beginning, []]))
}

// Returns the entries whose keys end with `ending`.
pub fn FragmentMap.ending_with(self, ending: [S]) -> List<Entry<S, V>> {
  from self

  @matching(Pattern.of_pieces([[], ending]))
}

// Returns the entries whose keys have `fragment` anywhere in them, including at either end.
pub fn FragmentMap.containing(self, fragment: [S]) -> List<Entry<S, V>> {
  from self

  @matching(Pattern.of_pieces([[], fragment, []]))
}

// Returns every entry, in ascending order of key.
pub fn FragmentMap.entries(self) -> List<Entry<S, V>> { @starting_with([]) }

fn FragmentMap.entry(self, slot: Slot) -> Entry<S, V> {
  some(value) = @values[slot] else panic("every key has a value")
  Entry { key: @index.key(slot), value }
}
