import ./model
import ./typed { byte_marks }

// Returns the number of keys that a search has to check, among a hundred such as "part-42-steel".
fn checked_for(wanted: Pattern<u8>) -> Size {
  var keys = Index<u8>.new()
  for n in 0..100 {
    _ = keys.add("part-{n.zero_pad(2)}-{if n < 3 { "brass" } else { "steel" }}")
  }

  candidates(keys, wanted).size
}

fn checked(text: Str) -> Size { checked_for(Pattern.parse(text, '*')) }

test checked {
  "*"               => 100
  "part-42-steel"   => 1
  "part*42*steel"   => 1
  "*-*42*t*"        => 1
  "*rt*-*bra*"      => 3
  "part-4*-*"       => 10
  "*-*t*brass"      => 3
  "part-0*t*steel"  => 7
  "part*zinc*steel" => 0
  "*4*"             => 19
  "**4**"           => 19
}

fn checked_with_blanks(text: Str) -> Size { checked_for(Pattern.typed(text, byte_marks)) }

test checked_with_blanks {
  "?*?"           => 100
  "p???-42-????l" => 1
  "part-?2-steel" => 9
  "part-0?-steel" => 7
  "part-4?*"      => 10
  "*t-??-brass"   => 3
  "p?zinc?l"      => 0
  // There are more e's than keys, but three keys have none.
  "*?e?*"         => 97
}

test "among 100,000 codes, a search with blanks tries only those with its rarest stretch" {
  set_time_limit(120s)
  var keys = Index<u8>.new()
  for code in model.many_codes() { _ = keys.add(code) }

  middle = Pattern<u8>.typed("???-M?-41733-??", byte_marks)
  expect candidates(keys, middle) == [41733] and matching_slots(keys, middle) == [41733]

  ends = Pattern<u8>.typed("BLT-M8-41?33-SS", byte_marks)
  ten = List.filled_by(10, digit => 41033 + 100 * digit)
  expect candidates(keys, ends) == ten and matching_slots(keys, ends) == ten
}
