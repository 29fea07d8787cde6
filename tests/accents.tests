// Examples of letters that take several bytes, in maps of bytes and of characters.

import fragments { FragmentMap, Marks, Mistake, Pattern, byte_marks, char_marks }
import ../inner/model
import ./helpers { catalog, found_by_typed, listed }

// Returns a map of characters, in which each key has its own text as its value.
fn char_catalog(keys: [Str]) -> FragmentMap<Char, Text> {
  var map = FragmentMap<Char, Text>.new()
  for key in keys { map.put(key.char_list(), key) }
  map
}

// Lists the values that a text finds when it's typed with `char_marks`.
fn found_by_chars(map: FragmentMap<Char, Text>, text: Str) -> Text {
  map.matching(Pattern.typed(text.char_list(), char_marks)).map(entry => copy entry.value).join(" ")
}

// Writes the digits as letters of two, three and four bytes. The first two share a byte.
fn with_long_letters(word: [u8]) -> Text {
  word.utf8_lossy().replace("1", "è").replace("2", "é").replace("3", "€").replace("4", "𐐀")
}

test "a blank is a character in a map of characters, and a byte in a map of bytes" {
  map = char_catalog(["cafe", "caf\u{E9}"])
  expect found_by_chars(map, "caf?") == "cafe caf\u{E9}"
  expect found_by_chars(map, "caf[a-z]") == "cafe"

  bytes = catalog(["cafe", "caf\u{E9}"])
  expect found_by_typed(bytes, "caf?") == "cafe" and found_by_typed(bytes, "caf??") == "caf\u{E9}"
}

test "in a map of bytes, an accented letter in a typed choice is refused" {
  map = catalog(["cafe", "cafè", "café"])
  expect found_by_typed(map, "caf[eé]") fails Mistake { kind: :non_ascii_in_choice, position: 3 }
  expect found_by_typed(map, "*[é]*") fails Mistake { kind: :non_ascii_in_choice, position: 1 }
}

test "a letter's bytes can be plain, escaped, built, or in a choice with the caller's marks" {
  map = catalog(["cafe", "cafè", "café"])
  expect found_by_typed(map, "*é*") == "café" and found_by_typed(map, "[a-c]afé") == "café"
  expect found_by_typed(map, "caf[!e]*") == "cafè café"
    and found_by_typed(map, "caf??") == "cafè café"
  for wanted in [
    Pattern<u8>.typed(concat([`caf[\`, [195], "]?"]), byte_marks),
    Pattern<u8>.of_parts([:wildcard, :one_of([:symbol(195)]), :wildcard]),
    Pattern<u8>.typed("%[é]%", Marks.new('%', '_', '[', ']', '-', '!', '\\')),
    Pattern<u8>.typed("*[é]*", Marks.new('*', '?', '[', ']', '-', '!', '\\')),
  ] {
    expect listed(map.matching(wanted)) == "cafè café"
  }
}

test "in a map of characters, a typed choice can hold an accented letter" {
  map = char_catalog(["cafe", "cafè", "café"])
  expect found_by_chars(map, "caf[eé]") == "cafe café"
  expect found_by_chars(map, "*[é]*") == "café"
  expect found_by_chars(map, "caf[!é]*") == "cafe cafè"
}

test "a long choice of accented letters finds its keys, and a rename can add an accent" {
  var map = char_catalog(["cafe", "café", "crème", "naïf", "piña", "thé"])
  expect found_by_chars(map, "*[üûùöôïîëêèéäâà]*") == "café crème naïf thé"
  expect found_by_chars(map, "*[!üûùöôïîëêèéäâàa-z]*") == "piña"

  expect map.rename(['c'], ['ç']) == 3
  expect map.entries().map(entry => entry.key.list())
    == ["naïf", "piña", "thé", "çafe", "çafé", "çrème"].map(key => key.char_list())
}

// This leaves out `?` and `!`, since a blank that allows any byte is meant to take part of a
// letter.
test "a text that's accepted for bytes finds the same keys as it does for characters" {
  keys = model.all_words("a1234", 2).map(with_long_letters)
  for text in model.all_words(`*[]-\a234`, 5).map(with_long_letters) {
    by_bytes = Pattern<u8>.typed(text, byte_marks) catch _ { continue }
    by_letters = Pattern<Char>.typed(text.char_list(), char_marks)
    for key in keys {
      expect by_bytes.matches(key) == by_letters.matches(key.char_list())
    }
  }
}
