// This file is only here for its proofs. It has no "pub module" line, so the package's users can't
// import it.

import ./fragments { FragmentMap }

// `get` returns a place, so it can't have claims of its own.
pub fn read_value(map: FragmentMap<u8, Int>, key: [u8]) -> Int? {
  claim result == map.value_of(key)

  map.get(key)
}

pub fn edit_value(edit map: FragmentMap<u8, Int>, key: [u8], new_value: Int) {
  claim map.value_of(key) == if (old map).has(key) { some(new_value) } else { none }
  claim map.differs_only_at(key, old map)

  if edit map.get(key) is some(value) { value = new_value }
}
