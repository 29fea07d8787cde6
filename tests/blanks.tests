// Examples of searching with blanks, first in typed patterns and then in built ones.

import fragments {
  ChoiceMember, FragmentMap, Marks, Mistake, Pattern, PatternPart, RepeatedMark, byte_marks,
}
import ../inner/model
import ./helpers { catalog, found_by_parsed, found_by_typed, listed }

// Returns the keys that these parts find through `Pattern.of_parts`.
fn found_by_parts(map: FragmentMap<Int, Int>, parts: [PatternPart<Int>]) -> List<List<Int>> {
  map.matching(Pattern.of_parts(parts)).map(entry => entry.key.list())
}

test "codes are found by their shape, as the catalog changes" {
  var map = catalog(["NUT-M10-A2", "NUT-M6-A2", "NUT-M7-A4", "NUT-M8-A4", "NUT-M8-SS"])
  expect found_by_typed(map, "NUT-M[68]-A[24]") == "NUT-M6-A2 NUT-M8-A4"
  expect found_by_typed(map, "NUT-M??-*") == "NUT-M10-A2"
  expect found_by_typed(map, "*M[6-7]-*") == "NUT-M6-A2 NUT-M7-A4"
  expect found_by_typed(map, "*[!0-9]") == "NUT-M8-SS"
  map.remove("NUT-M6-A2")
  map.put("NUT-M6-A4", 0)
  expect found_by_typed(map, "NUT-M[68]-A[24]") == "NUT-M6-A4 NUT-M8-A4"
}

test "a blank takes one symbol, and shares it with no other part" {
  map = catalog(["", "a", "aa", "aba", "ababa", "abba"])
  expect found_by_typed(map, "?") == "a" and found_by_typed(map, "?*?") == "aa aba ababa abba"
  expect found_by_typed(map, "a?*?a") == "ababa abba"
  expect found_by_typed(map, "*a?a*") == "aba ababa" and found_by_typed(map, "a?a") == "aba"
  expect map.matching(Pattern.typed("", byte_marks)).map(entry => entry.key.size) == [0]
}

test "patterns with no plain symbol find their keys, and nothing in an emptied map" {
  keys: List<Text> = ["", "7", "x", "x7"]
  var map = catalog(keys)
  expect found_by_typed(map, "**?**") == "7 x x7" and found_by_typed(map, "*[0-9]**") == "7 x7"
  expect found_by_typed(map, "***") == " 7 x x7"
  for key in keys { map.remove(key) }
  for text in ["**?**", "*[0-9]**", "***"] {
    expect map.matching(Pattern.typed(text, byte_marks)).is_empty()
  }

  expect map.rename("", "A") == 0
}

test "a long piece before a blank is found after a false start" {
  run = "a".repeat(20)
  map = catalog(["{run}b7", "{run}aab7x", "{run}bx", "{run[1..]}b7", "{run}bx{run}b9"])
  found = map.matching(Pattern.typed("*{run}b[0-9]*", byte_marks))
  expect found.map(entry => entry.value) == [2, 1, 5]
}

test "thirty wildcards with blanks don't try every way to split a key" {
  key = "a".repeat(200)
  map = catalog([key])
  expect found_by_typed(map, "*a?".repeat(30) + "*[!a]") == ""
  expect found_by_typed(map, "*a?".repeat(30) + "*[a]") == key
}

test "a long typed choice finds just the matching keys, among 100,000" {
  set_time_limit(120s)
  map = catalog(model.many_codes())
  many = "z".repeat(10_000)
  expect found_by_typed(map, "*4173[!{many}7-93-51-4]-SS") == "BLT-M8-41730-SS BLT-M8-41736-SS"
  expect found_by_typed(map, "*4173[{many}7-93-51-4]-SS")
    == [1, 2, 3, 4, 5, 7, 8, 9].map(digit => "BLT-M8-4173{digit}-SS").join(" ")
  expect found_by_typed(map, "M[{many}9-0]") fails Mistake { kind: :backward_range, position: 1 }
  expect found_by_typed(map, "*[{many}]*") == ""
}

test "marks can be searched for, and `parse` and `of_pieces` take them literally" {
  map = catalog([`a!b`, `a*b`, `a-b`, `a?b`, `a\b`, `a]b`, `axb`])
  expect found_by_typed(map, `a?b`) == `a!b a*b a-b a?b a\b a]b axb`
  expect found_by_typed(map, `a\?b`) == `a?b` and found_by_typed(map, `a\\b`) == `a\b`
  expect found_by_typed(map, `a]b`) == `a]b` and found_by_typed(map, `a[*?]b`) == `a*b a?b`
  expect found_by_typed(map, `a[x!-]b`) == `a!b a-b axb`
  expect found_by_typed(map, `a[w\-y\]]b`) == `a-b a]b`
  expect found_by_typed(map, `a[!!-?]b`) == `a\b a]b axb`
  expect found_by_parsed(map, `a?b`) == `a?b`
    and found_by_parsed(map, `a\b`) == `a\b`
    and found_by_parsed(map, `a[x]b`) == ""
  expect listed(map.matching(Pattern.of_pieces(["a?", ""]))) == `a?b`
}

test "a key that's typed with each symbol escaped finds just itself" {
  keys = model.all_words(`*?[]-!\`, 3) + List.filled_by(256, n => [u8(n), 0].list())
  var map = FragmentMap<u8, Int>.new()
  for at, key in keys { map.put(key, at) }
  for at, key in keys {
    text = key.flat_map(symbol => ['\\', symbol])
    expect map.matching(Pattern.typed(text, byte_marks)).map(entry => copy entry.value) == [at]
  }
}

test "a caller can name other marks, if they all differ" {
  expect Marks<u8>.new('%', '?', '[', ']', '-', '!', '%') fails RepeatedMark {}

  wanted = Pattern<u8>.typed("_*%", Marks.new('%', '_', '[', ']', '-', '!', '\\'))
  expect wanted.matches("a*") and wanted.matches("a*bc")
  expect not wanted.matches("ab") and not wanted.matches("*")

  numbers = Pattern<Int>.typed(
    [-3, -6, 1, -5, 9, -4, -2, -7, -1, -1],
    Marks.new(-1, -2, -3, -4, -5, -6, -7),
  )
  expect numbers.matches([10, 0, -1, 4]) and not numbers.matches([5, 0, -1, 4])
  expect not numbers.matches([10, 0, 4])
}

test "a repeated mark is refused in words" {
  _ = Marks<u8>.new('*', '?', '[', ']', '-', '!', '*') catch repeated {
    expect "{repeated}" == "the seven marks must all differ"
    return
  }

  panic("the marks weren't refused")
}

test "a pattern of whole numbers is built from parts" {
  trillion = 1_000_000_000_000
  keys: List<List<Int>> = [[], [7], [7, -3], [7, 0], [7, trillion, 9]]
  var map = FragmentMap<Int, Int>.new()
  for key in keys { map.put(key, 0) }

  expect found_by_parts(map, [:plain([7]), :one_of([:range(0, trillion)]), :wildcard]) == keys[3..]
  expect found_by_parts(map, [:plain([7]), :one_of([:range(5, -5)])]).is_empty()
  expect found_by_parts(map, [:outside([])]) == [[7]]
    and found_by_parts(map, [:one_of([])]).is_empty()
  expect found_by_parts(map, []) == [[]]
}

test "a built pattern's pieces are its stretches of plain symbols" {
  wanted = Pattern<u8>.of_parts([
    :plain("NUT".bytes),
    :plain("-M".bytes),
    :one_of([:symbol('8')]),
    :plain("-".bytes),
    :wildcard,
    :wildcard,
    :plain("-A".bytes),
    :any_symbol,
  ])
  expect wanted.pieces.map(piece => piece.utf8_lossy()) == ["NUT-M", "-", "", "-A", ""]

  map = catalog(["NUT-M8-40-A2", "NUT-M8--A4", "NUT-M8-A4", "NUT-M6-40-A2"])
  expect listed(map.matching(wanted)) == "NUT-M8--A4 NUT-M8-40-A2"
}

test "a long built choice finds just the matching keys, among 100,000" {
  set_time_limit(120s)
  keys = List.filled_by(100_000, n => [n, n + 100_000, n + 200_000].list())
  var map = FragmentMap<Int, Int>.new()
  for key in keys { map.put(key, 0) }

  tens = List.filled_by(10_000, n => ChoiceMember<Int>.symbol(99_990 - 10 * n))
  expect found_by_parts(map, [:wildcard, :one_of(tens), :wildcard])
    == keys.filter(key => key[0] % 10 == 0)
  expect found_by_parts(map, [:outside(tens), :wildcard]) == keys.filter(key => key[0] % 10 != 0)
}
