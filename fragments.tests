import ./inner/model { Word }

test "a key has the value that was last put under it" {
  var stock = FragmentMap<u8, Int>.new()
  expect stock.is_empty() and stock.put("AB-1", 5) is none
  expect stock.put("AB-1", 7) == 5
  if edit stock.get("AB-1") is some(count) { count += 1 }
  expect stock.get("AB-1") == 8 and stock.size() == 1
  expect not stock.has("AB-") and not stock.has("B-1A") and not stock.has("")
  expect stock.remove("AB-1") == 8
  expect stock.remove("AB-1") is none and stock.is_empty()
}

type Step = put(Word, u8) | remove(Word) | remove_present(u8)

test "it behaves like a Map" (steps: List<Step>) {
  var map = FragmentMap<u8, u8> { index: Index.new(leaf_limit: 3), values: [] }
  var plain = Map<List<u8>, u8>()
  for step in steps {
    match step {
      :put(word, value) => {
        key = model.spelled(word)
        expect map.put(key, value) == plain.put(key, value)
      }
      :remove(word) => {
        key = model.spelled(word)
        expect map.remove(key) == plain.swap_remove(key)
      }
      :remove_present(pick) => if not plain.is_empty() {
        key = plain.keys()[Int(pick) % plain.size]
        expect map.remove(key) == plain.swap_remove(key)
        expect not map.has(key)
      }
    }

    expect map.size() == plain.size
    for key, value in plain { expect map.get(key) == value }
  }
}
