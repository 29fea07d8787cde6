import ./model

fn is_match(pattern: Str, key: Str) -> Bool { Pattern<u8>.parse(pattern, '*').matches(key) }

test is_match {
  "", ""          => true
  "", "a"         => false
  "*", ""         => true
  "ab", "ab"      => true
  "ab", "abab"    => false
  "ab*", "abc"    => true
  "*bc", "abc"    => true
  "a**c", "ac"    => true
  "*b*a*", "ab"   => false
  "*aab*", "aaab" => true
}

test "pieces don't share symbols" {
  expect not is_match("ab*ba", "aba") and is_match("ab*ba", "abba")
  expect not is_match("ab*b*", "ab") and not is_match("*a*ab", "ab")
  expect not is_match("*aa*aa*", "aaa") and is_match("*aa*aa*", "aaaa")
}

test "a star in a piece is only a star" {
  pattern = Pattern<u8>.of_pieces(["2*", "3"])
  expect pattern.matches("2*13") and not pattern.matches("213")
  expect Pattern<u8>.parse("2*%3", '%') == pattern
}

test "every small pattern agrees with the plain matcher on every small key" {
  keys = model.all_words("ab", 6)
  for text in model.all_words("ab*", 6) {
    pattern = Pattern<u8>.parse(text, '*')
    written = model.stars_as_wildcards(text)
    for key in keys {
      expect pattern.matches(key) == model.plainly_matches(written, key)
    }
  }
}

test "plain parts join up, and without a blank they make the pattern that `parse` does" {
  built = Pattern<u8>.of_parts([:plain(['a']), :plain([]), :plain(['?', 'b']), :wildcard])
  expect built == Pattern<u8>.parse("a?b*", '*')
}

fn typed_bytes(text: Str) -> Pattern<u8> { Pattern.typed(text, typed.byte_marks) }

test "patterns with the same parts are equal, however they were made" {
  expect typed_bytes("a*b") == Pattern<u8>.parse("a*b", '*')
  expect typed_bytes("a*b") == Pattern<u8>.of_pieces(["a", "b"])
  expect typed_bytes("a?b") == Pattern<u8>.of_parts([:plain(['a']), :any_symbol, :plain(['b'])])
  expect typed_bytes("a*b") != typed_bytes("a**b") and typed_bytes("a*b") != typed_bytes("a?b")
  expect typed_bytes("[a]") != typed_bytes("a")
}

type Signal = stop | go | caution

test "a pattern without blanks works for symbols that have no order" {
  pattern = Pattern<Signal>.parse([:go, :caution, :stop], :caution)
  expect pattern.matches([:go, :go, :stop]) and not pattern.matches([:stop, :go])
}
