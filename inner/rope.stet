// A list in which inserting, removing or finding an item takes logarithmic time.
//
// It's an AVL tree whose leaves are short runs of items. Each branch knows its size, so items are
// addressed by position, and the number of items between two search results is a subtraction.

pub type Rope<T: Plain + Equal> { root: Node<T>, leaf_limit: LeafLimit }
  claim @root.is_sound()
  claim @root.longest_leaf() <= @leaf_limit

// The most items that a leaf holds. An insert or a removal shifts the rest of its leaf, so a long
// one would be slow. Tests pass a small limit, to get a deep tree from a few items.
pub type LeafLimit = Size where 1 <= it <= 128

pub const default_leaf_limit: LeafLimit = 128

const max_size: Size = 1 << 56  // The largest Size.

// Every two levels at least double a balanced tree's size, so none is over 113 levels tall. The
// rest is room for a branch that hasn't been rebalanced yet.
const max_height = 120

type Height = Size where it <= max_height

type Node<T: Plain + Equal> = leaf(List<T>) | branch(Box<Branch<T>>)

// `pivot` is a copy of the first item on the right, so that a search needn't go down to it.
type Branch<T: Plain + Equal> {
  left: Node<T>,
  right: Node<T>,
  pivot: T,
  size: Size,
  height: Height,
}

pub fn Rope.new(leaf_limit: LeafLimit = default_leaf_limit) -> Rope<T> {
  claim result.items().is_empty()

  Rope { root: :leaf([]), leaf_limit }
}

pub fn Rope.size(self) -> Size {
  claim result == @items().size

  @root.size()
}

// Returns the number of items that pass the test. Those have to come before all that don't.
pub fn Rope.partition_point(self, passes: fn(T) -> Bool) -> Size {
  proved require every item in @items() { tested(item, passes) returns _ }
  claim result <= @items().size
  claim result == 0 or passes(@items()[result - 1])
  claim result == @items().size or not passes(@items()[result])

  var node: read Node<T> = @root, skipped: Size = 0
  loop {
    spec end = skipped + node.size()

    invariant node.is_sound() and end <= @items().size and node.items() == @items()[skipped..end]
    invariant skipped == 0 or (skipped < end and passes(@items()[skipped]))
    invariant end == @items().size or not passes(@items()[end])

    match node {
      :leaf(items) => return skipped + partition_leaf(items, passes)
      :branch(branch) => if passes(branch.pivot) {
        skipped += branch.left.size()
        node = branch.right
      } else {
        node = branch.left
      }
    }
  }
}

// This is a slice's `partition_point`, written out so that it can be proved for a test that only
// works on the rope's own items.
fn partition_leaf<T: Plain + Equal>(items: [T], passes: fn(T) -> Bool) -> Size {
  proved require every item in items { tested(item, passes) returns _ }
  claim result <= items.size
  claim result == 0 or passes(items[result - 1])
  claim result == items.size or not passes(items[result])

  var low: Size = 0, high: Size = items.size
  while low < high {
    // An item that passes comes just before `low`.
    invariant low == 0 or passes(items[low - 1])

    // One that doesn't is at `high`.
    invariant high == items.size or not passes(items[high])

    middle = (low + high) / 2
    if passes(items[middle]) { low = middle + 1 } else { high = middle }
  }

  low
}

// A claim can only say `returns` of a named function. This one is inline, so that it doesn't have
// to be proved for every item by itself.
inline fn tested<T: Plain + Equal>(item: T, passes: fn(T) -> Bool) -> Bool { passes(item) }

pub fn Rope.get(self, at: Size) -> T {
  require at < @size()
  claim result == @items()[at]

  @root.get(at)
}

// Returns the items from `start` up to, but not including, `end`.
pub fn Rope.range(self, start: Size, end: Size) -> List<T> {
  require start <= end <= @size()
  claim result == @items()[start..end]

  var items = List<T>()
  @root.add_range(start, end, edit items)
  items
}

pub fn Rope.insert(edit self, at: Size, item: T) {
  require at <= @size()
  claim @items() == (old self).items()[..at] + [item] + (old self).items()[at..]

  // No memory holds this many items, but a proof that sizes can't overflow has to be told so.
  if @size() == max_size { out_of_memory() }
  @root.insert(at, item, @leaf_limit)
}

pub fn Rope.remove(edit self, at: Size) {
  require at < @size()
  claim @items() == (old self).items().without(at)

  @root.remove(at, @leaf_limit)
}

fn Node.size(self) -> Size {
  match self {
    :leaf(items) => items.size
    :branch(branch) => branch.size
  }
}

fn Node.height(self) -> Height {
  match self {
    :leaf(_) => 0
    :branch(branch) => branch.height
  }
}

// This is proved never to fail. Each recursion calls it on the way down, since the proof that the
// stack can't run out only goes by what the code tests, and not by claims.
inline fn Branch.check_height(self) {
  if @left.height() >= @height or @right.height() >= @height { never }
}

fn Node.get(self, at: Size) -> T {
  proved require @is_sound() and at < @size()
  claim result == @items()[at]
  decreases @height()

  match self {
    :leaf(items) => items[at]
    :branch(branch) => {
      branch.check_height()
      middle = branch.left.size()
      if at < middle { branch.left.get(at) } else { branch.right.get(at - middle) }
    }
  }
}

fn Node.add_range(self, start: Size, end: Size, edit out: List<T>) {
  proved require @is_sound() and start <= end <= @size()
  claim out == old out + @items()[start..end]
  decreases @height()

  match self {
    :leaf(items) => out.extend(items[start..end])
    :branch(branch) => {
      branch.check_height()
      middle = branch.left.size()
      if start < middle { branch.left.add_range(start, min(end, middle), edit out) }
      if end > middle {
        branch.right.add_range(max(start, middle) - middle, end - middle, edit out)
      }
    }
  }
}

fn Node.insert(edit self, at: Size, item: T, leaf_limit: LeafLimit) {
  proved require @is_sound() and at <= @size() < max_size
  claim @is_sound() and @items() == (old self).items()[..at] + [item] + (old self).items()[at..]
  claim (old self).height() <= @height() <= (old self).height() + 1
  claim @longest_leaf() <= max((old self).longest_leaf(), leaf_limit)
  decreases @height()

  match edit self {
    :leaf(items) => {
      items.insert(at, item)
      if items.size > leaf_limit { self = halved(items) }
    }
    :branch(branch) => {
      branch.check_height()

      // An item that falls between the two sides goes left, so that the pivot stays first.
      middle = branch.left.size()
      if at <= middle {
        branch.left.insert(at, item, leaf_limit)
      } else {
        branch.right.insert(at - middle, item, leaf_limit)
      }

      branch.size += 1
      @rebalance()
    }
  }
}

// Returns a branch with half of the items on each side. Both halves are copied, so that neither
// keeps the spare room of the list that grew too long.
fn halved<T: Plain + Equal>(items: [T]) -> Node<T> {
  proved require items.size >= 2

  middle = items.size / 2
  joined(:leaf(items[..middle].list()), items[middle], :leaf(items[middle..].list()))
}

fn Node.remove(edit self, at: Size, leaf_limit: LeafLimit) {
  proved require @is_sound() and at < @size()
  claim @is_sound() and @items() == (old self).items().without(at)
  claim (old self).height() - 1 <= @height() <= (old self).height()
  claim @longest_leaf() <= max((old self).longest_leaf(), leaf_limit)
  decreases @height()

  match edit self {
    :leaf(items) => _ = items.remove(at)
    :branch(branch) => {
      branch.check_height()
      middle = branch.left.size()
      if at < middle {
        branch.left.remove(at, leaf_limit)
      } else {
        branch.right.remove(at - middle, leaf_limit)
        if at == middle and branch.right.size() > 0 { branch.pivot = branch.right.get(0) }
      }

      branch.size -= 1
      @shrink(leaf_limit)
      @rebalance()
    }
  }
}

// Gives up a branch that's no longer needed, because one side is empty or both are short leaves.
// Leaves are only merged at half of the limit, so that the next insert doesn't split them again.
fn Node.shrink(edit self, leaf_limit: LeafLimit) {
  :branch(branch) = edit self else return
  if branch.left.size() == 0 {
    self = replace(edit branch.right, :leaf([]))
  } else if branch.right.size() == 0 {
    self = replace(edit branch.left, :leaf([]))
  } else if branch.size <= leaf_limit / 2 and branch.height == 1 {
    // The height is still the one from before the removal. If a side has only just become a leaf,
    // merging would lower this node by two levels, and `rebalance` can only make up for one.
    if branch.left is :leaf(left) and branch.right is :leaf(right) { self = :leaf(left + right) }
  }
}

// Restores a branch's balance and height, after the height of one side has changed by at most one.
fn Node.rebalance(edit self) {
  proved require @is_nearly_sound()
  claim @is_sound() and @items() == (old self).items()
  claim (old self).true_height() - 1 <= @height() <= (old self).true_height()
  claim if (old self).lean().abs() <= 1 { @height() == (old self).true_height() }
  claim @longest_leaf() == (old self).longest_leaf()

  :branch(branch) = edit self else return
  left_height = branch.left.height()
  right_height = branch.right.height()
  if left_height > right_height + 1 {
    self = rotated_right(replace(edit self, :leaf([])))
  } else if right_height > left_height + 1 {
    self = rotated_left(replace(edit self, :leaf([])))
  } else {
    branch.height = max(left_height, right_height) + 1
  }
}

// Balances a branch whose left side is too tall.
fn rotated_right<T: Plain + Equal>(take node: Node<T>) -> Node<T> {
  proved require node.is_nearly_sound() and node.lean() == -2
  claim result.is_sound() and result.items() == (old node).items()
  claim (old node).true_height() - 1 <= result.height() <= (old node).true_height()
  claim result.longest_leaf() == (old node).longest_leaf()

  (left, pivot, right) = sides(node)
  (outer, left_pivot, inner) = sides(left)
  if outer.height() >= inner.height() {
    return joined(outer, left_pivot, joined(inner, pivot, right))
  }

  (inner_left, inner_pivot, inner_right) = sides(inner)
  joined(joined(outer, left_pivot, inner_left), inner_pivot, joined(inner_right, pivot, right))
}

// Balances a branch whose right side is too tall.
fn rotated_left<T: Plain + Equal>(take node: Node<T>) -> Node<T> {
  proved require node.is_nearly_sound() and node.lean() == 2
  claim result.is_sound() and result.items() == (old node).items()
  claim (old node).true_height() - 1 <= result.height() <= (old node).true_height()
  claim result.longest_leaf() == (old node).longest_leaf()

  (left, pivot, right) = sides(node)
  (inner, right_pivot, outer) = sides(right)
  if outer.height() >= inner.height() {
    return joined(joined(left, pivot, inner), right_pivot, outer)
  }

  (inner_left, inner_pivot, inner_right) = sides(inner)
  joined(joined(left, pivot, inner_left), inner_pivot, joined(inner_right, right_pivot, outer))
}

fn joined<T: Plain + Equal>(take left: Node<T>, pivot: T, take right: Node<T>) -> Node<T> {
  proved require left.size() + right.size() <= max_size
  proved require max(left.height(), right.height()) < max_height

  size = left.size() + right.size()
  height = max(left.height(), right.height()) + 1
  :branch(Box.of(Branch { left, right, pivot, size, height }))
}

// Takes a branch apart, undoing `joined`.
fn sides<T: Plain + Equal>(take node: Node<T>) -> (Node<T>, T, Node<T>) {
  proved require node is :branch(_)

  :branch(branch) = take node else panic("only a branch is tall enough to rotate")
  Branch { left, right, pivot, .. } = take branch.value
  (left, pivot, right)
}

// The list that the rope stands for.
pub spec fn Rope.items(self) -> [T] { @root.items() }

spec fn Node.items(self) -> [T] {
  match self {
    :leaf(items) => items
    :branch(branch) => branch.left.items() + branch.right.items()
  }
}

pub spec fn Rope.longest_leaf(self) -> Int { @root.longest_leaf() }

spec fn Node.longest_leaf(self) -> Int {
  match self {
    :leaf(items) => items.size
    :branch(branch) => max(branch.left.longest_leaf(), branch.right.longest_leaf())
  }
}

// Every branch is balanced, has items on both sides, and has the right size, pivot and height.
spec fn Node.is_sound(self) -> Bool {
  claim if result { @size() == @items().size }
  claim if result and @size() > 0 { @size() >= 1 << (@height() / 2) }
  claim if result { @height() <= 113 }

  match self {
    :leaf(_) => true
    :branch(branch) => branch.left.is_sound()
      and branch.right.is_sound()
      and branch.describes_its_sides()
      and @lean().abs() <= 1
      and @height() == @true_height()
  }
}

// As a branch is just after one side has changed: its height may be stale, and it may lean by two.
spec fn Node.is_nearly_sound(self) -> Bool {
  match self {
    :leaf(_) => true
    :branch(branch) => branch.left.is_sound()
      and branch.right.is_sound()
      and branch.describes_its_sides()
      and @lean().abs() <= 2
  }
}

spec fn Branch.describes_its_sides(self) -> Bool {
  left = @left.items()
  right = @right.items()
  left.size > 0 and right.size > 0 and @size == left.size + right.size and @pivot == right[0]
}

// How much taller the right side is than the left.
spec fn Node.lean(self) -> Int {
  if self is :branch(branch) { branch.right.height() - branch.left.height() } else { 0 }
}

spec fn Node.true_height(self) -> Int {
  if self is :branch(branch) { max(branch.left.height(), branch.right.height()) + 1 } else { 0 }
}
