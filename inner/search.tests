import ./token { Part }

// Returns the number of keys that a search has to check, among a hundred such as "part-42-steel".
fn checked_for(wanted: Pattern<u8>) -> Size {
  var keys = Index<u8>.new()
  for n in 0..100 {
    _ = keys.add("part-{n.zero_pad(2)}-{if n < 3 { "brass" } else { "steel" }}")
  }

  candidates(keys, wanted).size
}

fn checked(text: Str) -> Size { checked_for(Pattern.parse(text, '*')) }

test checked {
  "*"               => 100
  "part-42-steel"   => 1
  "part*42*steel"   => 1
  "*-*42*t*"        => 1
  "*rt*-*bra*"      => 3
  "part-4*-*"       => 10
  "*-*t*brass"      => 3
  "part-0*t*steel"  => 7
  "part*zinc*steel" => 0
  "*4*"             => 19
  "**4**"           => 19
}

fn checked_with_blanks(text: Str) -> Size {
  parts = text.bytes.map(symbol => match symbol {
    '*' => Part<u8>.wildcard
    '?' => :any_symbol
    else => :plain([symbol])
  })

  checked_for(Pattern.of_parts(parts))
}

test checked_with_blanks {
  "?*?"           => 100
  "p???-42-????l" => 1
  "part-?2-steel" => 9
  "part-0?-steel" => 7
  "part-4?*"      => 10
  "*t-??-brass"   => 3
  "p?zinc?l"      => 0
  // There are more e's than keys, but three keys have none.
  "*?e?*"         => 97
}
