import ./model

// Here ? is a blank for any symbol, and ! is one for any but a.
fn tokens_of(text: [u8]) -> List<Token<u8>> {
  text.map(symbol => match symbol {
    '*' => Token<u8>.wildcard
    '?' => :blank(Blank.any_symbol())
    '!' => :blank(Blank.new([:symbol('a')], is_outside: true))
    else => :plain(symbol)
  })
}

fn is_match(text: Str, key: Str) -> Bool { tokens_match(tokens_of(text), key) }

test is_match {
  "", ""           => true
  "?", ""          => false
  "?", "a"         => true
  "?", "aa"        => false
  "?*?", "a"       => false
  "a?*?a", "aba"   => false
  "a?*?a", "abba"  => true
  "*a?b*", "aaab"  => true
  "*!", "abab"     => true
  "*!", "baba"     => false
  "*a!*!a*", "aba" => false
}

test "every small pattern with blanks agrees with the plain matcher on every small key" {
  keys = model.all_words("ab", 5)
  for text in model.all_words("a?!*", 5) {
    tokens = tokens_of(text)
    places = text.map(symbol => match symbol {
      'a' => some(copy "a".bytes)
      '?' => some(copy "ab".bytes)
      '!' => some(copy "b".bytes)
      else => none
    })

    for key in keys {
      expect tokens_match(tokens, key) == model.plainly_fills(places, key)
    }
  }
}
