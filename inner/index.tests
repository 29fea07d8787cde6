import ./model { Word }

// Writes out the stored rotations, with -1 for the seam.
fn stored_rotations(index: Index<u8>) -> List<List<Int>> {
  index.cuts.range(0, index.cuts.size()).map(cut => turned(index.key(cut.slot), cut.offset))
}

fn turned(key: [u8], offset: Size) -> List<Int> {
  var ring = key.map(symbol => Int(symbol)) + [-1]
  ring.rotate_left(offset)
  ring
}

type Step = add(Word) | remove(u8)

test "it holds exactly the rotations of its keys, in order" (steps: List<Step>) {
  var index = Index<u8>.new(leaf_limit: 3), keys = List<List<u8>>()
  for step in steps {
    match step {
      :add(word) => {
        key = model.spelled_in(model.tempting_bytes, word)
        expect (index.find(key) is not none) == keys.has(key)
        if not keys.has(key) {
          slot = index.add(key)
          expect index.find(key) == slot
          keys.push(key)
        }
      }
      :remove(pick) => if not keys.is_empty() {
        key = keys.remove(Int(pick) % keys.size)
        index.remove(try index.find(key))
        expect index.find(key) is none
      }
    }

    expected = keys.flat_map(key => List.filled_by(key.size + 1, offset => turned(key, offset)))
    expect stored_rotations(index) == expected.sorted()
    expect index.size() == keys.size
  }
}

test "a steady turnover of keys needs no more memory" {
  var index = Index<u8>.new()
  for n in 0..1000 { index.remove(index.add("part {n}")) }
  expect index.keys.size == 1 and index.cuts.size() == 0
}
