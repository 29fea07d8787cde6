// What the examples in this folder share. They use the package as a caller does.

import fragments { Entry, FragmentMap, Pattern, byte_marks }

// A symbol that's a record, and a value that can't be copied.
pub data Stop { line: Int, name: Text }
pub unique data Ticket { number: Int }

Stop is Ordered

// Returns a map in which the keys have the values 1, 2, 3 and so on.
pub fn catalog(keys: [Text]) -> FragmentMap<u8, Int> {
  var map = FragmentMap<u8, Int>.new()
  for at, key in keys { map.put(key, at + 1) }
  map
}

// Writes entries as "a b", or with their values as "a=1 b=2".
pub fn listed(entries: [Entry<u8, Int>], with_values: Bool = false) -> Text {
  entries
    .map(entry => entry.key.utf8_lossy() + if with_values { "={entry.value}" } else { "" })
    .join(" ")
}

// Lists the keys that a text finds through `Pattern.parse`, where only `*` has a meaning.
pub fn found_by_parsed(map: FragmentMap<u8, Int>, text: Str) -> Text {
  listed(map.matching(Pattern.parse(text, '*')))
}

// Lists the keys that a text finds through `Pattern.typed`, where all of `byte_marks` do.
pub fn found_by_typed(map: FragmentMap<u8, Int>, text: Str) -> Text {
  listed(map.matching(Pattern.typed(text, byte_marks)))
}
