// A changing map that finds keys by their beginning, ending, middle or a wildcard pattern.

pub module

import ./inner/index { Index }
import ./inner/pattern

// Literal pieces with wildcards between them. Make one with `Pattern.parse` or `Pattern.of_pieces`.
pub type Pattern<S: Equal + Copy + Owned> = pattern.Pattern<S>

// A map from sequences of symbols, S, to values, V. Text can be passed for a sequence of u8.
//
// Asking for `Key` rules out floats, since a NaN has no place in an order.
pub type FragmentMap<S: Key + Ordered + Copy + Owned, V: Owned> {
  index: Index<S>,
  values: List<V?>,  // Each value is at its key's slot.
}

pub fn FragmentMap.new() -> FragmentMap<S, V> { FragmentMap { index: Index.new(), values: [] } }

// Returns the number of keys.
pub fn FragmentMap.size(self) -> Size { @index.size() }

pub fn FragmentMap.is_empty(self) -> Bool { @size() == 0 }

pub fn FragmentMap.has(self, key: [S]) -> Bool { @index.find(key) is not none }

// Returns the value of `key`, to read or edit in place, or none if the key isn't in the map.
pub fn FragmentMap.get(self, key: [S]) -> edit V? {
  slot = try @index.find(key)
  try @values[slot]
}

// Sets the value of `key`. Returns the value that it replaces, or none if the key is new.
pub fn FragmentMap.put(edit self, key: [S], take value: V) -> ignorable V? {
  slot = @index.find(key) else @index.add(key)
  if slot == @values.size { @values.push(none) }
  replace(edit @values[slot], value)
}

// Removes `key` and returns its value, or returns none if the key isn't in the map.
pub fn FragmentMap.remove(edit self, key: [S]) -> ignorable V? {
  slot = try @index.find(key)
  @index.remove(slot)
  @values[slot].take()
}
