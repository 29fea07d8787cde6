// Returns the number of keys that a search has to check, among a hundred such as "part-42-steel".
fn checked(text: Str) -> Size {
  var keys = Index<u8>.new()
  for n in 0..100 {
    _ = keys.add("part-{n.zero_pad(2)}-{if n < 3 { "brass" } else { "steel" }}")
  }

  candidates(keys, Pattern<u8>.parse(text, '*')).size
}

test checked {
  "*"               => 100
  "part-42-steel"   => 1
  "part*42*steel"   => 1
  "*-*42*t*"        => 1
  "*rt*-*bra*"      => 3
  "part-4*-*"       => 10
  "*-*t*brass"      => 3
  "part-0*t*steel"  => 7
  "part*zinc*steel" => 0
  "*4*"             => 19
  "**4**"           => 19
}
