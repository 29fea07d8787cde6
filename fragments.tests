import ./inner/model { Letter, Word }

test "a key has the value that was last put under it" {
  var stock = FragmentMap<u8, Int>.new()
  expect stock.is_empty() and stock.put("AB-1", 5) is none
  expect stock.put("AB-1", 7) == 5
  if edit stock.get("AB-1") is some(count) { count += 1 }
  expect stock.get("AB-1") == 8 and stock.size() == 1
  expect not stock.has("AB-") and not stock.has("B-1A") and not stock.has("")
  expect stock.remove("AB-1") == 8
  expect stock.remove("AB-1") is none and stock.is_empty()
}

fn catalog(keys: [Str]) -> FragmentMap<u8, Int> {
  var map = FragmentMap<u8, Int>.new()
  for at, key in keys { map.put(key, at) }
  map
}

fn listed(entries: [Entry<u8, Int>]) -> Text {
  entries.map(entry => entry.key.utf8_lossy()).join(" ")
}

fn like(map: FragmentMap<u8, Int>, text: Str) -> Text {
  listed(map.matching(Pattern.parse(text, '*')))
}

test "keys are found by their beginning or their ending, in order" {
  map = catalog(["bolt-m8", "nut-m8", "bolt-m10", "bolt", "m8-bolt"])
  expect listed(map.starting_with("bolt")) == "bolt bolt-m10 bolt-m8"
  expect listed(map.ending_with("m8")) == "bolt-m8 nut-m8"
  expect like(map, "bolt*8") == "bolt-m8" and like(map, "bolt") == "bolt"
  expect map.starting_with("bolts").is_empty() and map.ending_with("m").is_empty()
  expect map.entries().map(entry => entry.value) == [3, 2, 0, 4, 1]
}

test "a beginning and an ending can't claim the same symbols" {
  map = catalog(["a", "aba", "abba", "ababa"])
  expect like(map, "ab*ba") == "ababa abba"
  expect like(map, "a*a") == "aba ababa abba"
}

test "the empty key is a key like any other" {
  var map = catalog(["", "a"])
  expect map.starting_with("").size == 2 and map.ending_with("").size == 2
  expect map.matching(Pattern.parse("", '*')).map(entry => entry.value) == [0]
  expect map.remove("") == 0
  expect listed(map.entries()) == "a"
}

// Compares a search with trying the plain matcher on every key.
fn expect_plain_results(map: FragmentMap<u8, u8>, plain: Map<List<u8>, u8>, pieces: [List<u8>]) {
  written = pieces.flat_map(piece => [none] + piece.map(symbol => some(symbol)))[1..].list()
  expected = plain.filter_map((key, value) => {
    if model.plainly_matches(written, key) { some((key.list(), value)) } else { none }
  })

  found = map.matching(Pattern.of_pieces(pieces.map(piece => piece[..])))
  expect found.map(entry => (entry.key.list(), copy entry.value)) == expected.sorted()
}

type Piece = List<Letter> where it.size <= 2
type Pieces = List<Piece> where 1 <= it.size <= 4
type Step = put(Word, u8) | remove(Word) | remove_present(u8) | search(Pieces)

test "it behaves like a Map that's searched from end to end" (steps: List<Step>) {
  var map = FragmentMap<u8, u8> { index: Index.new(leaf_limit: 3), values: [] }
  var plain = Map<List<u8>, u8>()
  for step in steps {
    match step {
      :put(word, value) => {
        key = model.spelled(word)
        expect map.put(key, value) == plain.put(key, value)
      }
      :remove(word) => {
        key = model.spelled(word)
        expect map.remove(key) == plain.swap_remove(key)
      }
      :remove_present(pick) => if not plain.is_empty() {
        key = plain.keys()[Int(pick) % plain.size]
        expect map.remove(key) == plain.swap_remove(key)
        expect not map.has(key)
      }
      :search(pieces) => expect_plain_results(map, plain, pieces.map(piece => model.spelled(piece)))
    }

    expect map.size() == plain.size
    for key, value in plain { expect map.get(key) == value }
  }
}
