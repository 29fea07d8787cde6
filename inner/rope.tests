fn Node.expect_sound<T: Plain + Equal>(self, leaf_limit: Size) {
  match self {
    :leaf(items) => expect items.size <= leaf_limit
    :branch(branch) => {
      left = branch.left
      right = branch.right
      expect branch.size == left.size() + right.size()
      expect branch.height == max(left.height(), right.height()) + 1
      expect (left.height() - right.height()).abs() <= 1
      expect left.size() > 0 and branch.pivot == right.get(0)
      left.expect_sound(leaf_limit)
      right.expect_sound(leaf_limit)
    }
  }
}

type Step = insert(u8) | remove(u8)

test "it behaves like a sorted List" (steps: List<Step>) {
  leaf_limit = each(1, 2, 5)
  var rope = Rope<u8>.new(leaf_limit), model = List<u8>()
  for step in steps {
    match step {
      :insert(value) => {
        at = rope.partition_point(item => item < value)
        expect at == model.count(item => item < value)
        rope.insert(at, value)
        model.insert(at, value)
      }
      :remove(pick) => if not model.is_empty() {
        at = Int(pick) % model.size
        expect rope.get(at) == model.remove(at)
        rope.remove(at)
      }
    }

    expect rope.range(0, rope.size()) == model
    rope.root.expect_sound(leaf_limit)
  }
}

test "every range is read correctly" {
  var rope = Rope<Int>.new(3)
  for n in 0..30 { rope.insert(n, n) }
  for end in 0..=30 {
    for start in 0..=end {
      expect rope.range(start, end) == List.filled_by(end - start, i => start + i)
    }
  }
}

test "it stays balanced wherever items come and go" {
  percent = each(0, 30, 50, 100)
  var rope = Rope<Int>.new(2)
  for n in 0..2000 { rope.insert(n * percent / 100, n) }
  rope.root.expect_sound(2)
  for n in reverse 0..2000 {
    rope.remove(n * (100 - percent) / 100)
    if n % 50 == 0 { rope.root.expect_sound(2) }
  }

  expect rope.size() == 0 and rope.root.height() == 0
}

test "thinning it out merges its leaves" {
  var rope = Rope<Int>.new(16)
  for n in 0..512 { rope.insert(n, n) }
  for n in reverse 0..512 {
    if n % 64 != 0 { rope.remove(n) }
  }

  expect rope.root is :leaf(items) and items == [0, 64, 128, 192, 256, 320, 384, 448]
}

// A rotation can put two short leaves under one branch, so this shape isn't ruled out.
test "one removal doesn't merge two levels, which rebalancing couldn't make up for" {
  var node = joined(:leaf([0]), 1, joined(:leaf([1]), 2, :leaf([2, 3])))
  expect node.height() == 2
  node.remove(1, leaf_limit: 6)
  expect node.height() == 1
  node.expect_sound(6)
}
