// Why the cuts stay in order, and why a search among them finds the right ones.

part of index

proof fn insert_keeps_order<S: Ordered>(keys: Keys<S>, cuts: Rope<Cut>, at: Int, new: Cut) {
  spec all = cuts.items()

  require is_in_order(keys, all), is_in_a_key(keys, new), 0 <= at <= all.size
  require every i, cut in all { (i < at) == spelled(keys, cut).precedes(spelled(keys, new)) }
  require every cut in all { spelled(keys, cut) != spelled(keys, new) }

  claim is_in_order(keys, all[..at] + [new] + all[at..])
}

proof fn is_at_its_position<S: Ordered>(keys: Keys<S>, cuts: Rope<Cut>, at: Int, own: Cut) {
  spec all = cuts.items()

  require is_in_order(keys, all), all.has(own), 0 <= at <= all.size
  require every i, cut in all { (i < at) == spelled(keys, cut).precedes(spelled(keys, own)) }

  claim all.get(at) == own
}

// Whether the cuts from `start` up to `end` are exactly those whose rotations start with the
// prefix.
spec fn is_run_of<S: Ordered>(
  keys: Keys<S>,
  cuts: [Cut],
  prefix: Prefix<S>,
  start: Int,
  end: Int,
) -> Bool {
  0 <= start <= end <= cuts.size and every at, cut in cuts {
    (start <= at < end) == spelled(keys, cut).starts_with(prefix)
  }
}

proof fn count_of_one_run<S: Ordered>(
  keys: Keys<S>,
  cuts: Rope<Cut>,
  prefix: Prefix<S>,
  start: Int,
  end: Int,
) {
  spec all = cuts.items()

  require is_run_of(keys, all, prefix, start, end)

  claim all.count(cut => spelled(keys, cut).starts_with(prefix)) == end - start

  prove all[start..end].count(cut => spelled(keys, cut).starts_with(prefix)) == end - start
  prove all[end..].count(cut => spelled(keys, cut).starts_with(prefix)) == 0
}

proof fn run_has_the_right_keys<S: Ordered + Copy + Owned>(
  index: Index<S>,
  prefix: Prefix<S>,
  start: Int,
  end: Int,
  slots: [Slot],
) {
  spec all = index.cuts.items()

  require is_run_of(index.keys, all, prefix, start, end)
  require slots.size == end - start, every i, slot in slots { slot == all[start + i].slot }

  claim every slot in slots {
    index.is_used(slot) and prefix.is_found_in(index.key_at(slot))
  }

  claim every slot: Slot {
    if index.is_used(slot) and prefix.is_found_in(index.key_at(slot)) { slots.has(slot) }
  }

  claim if prefix is :across(_, _) { slots.all_distinct(slot => slot) }

  prove every i, slot in slots {
    index.is_used(slot) and prefix.is_found_in(index.key_at(slot))
  } by {
    prove Rotation.of(index.key_at(slot), all[start + i].offset).starts_with(prefix)
  }

  prove every slot: Slot {
    every offset in 0..=index.key_at(slot).size {
      if index.is_used(slot) and Rotation.of(index.key_at(slot), offset).starts_with(prefix) {
        slots.has(slot)
      }
    }
  } by {
    prove all.has(Cut { slot, offset })
    if all.find(Cut { slot, offset }) is some(at) { prove slots[at - start] == slot }
  }
}

proof fn keys_are_distinct<S: Ordered + Copy + Owned>(index: Index<S>, a: Slot, b: Slot) {
  require index.is_used(a), index.is_used(b), a != b
  claim index.key_at(a) != index.key_at(b)

  prove index.cuts.items().has(Cut { slot: a, offset: 0 })
  prove index.cuts.items().has(Cut { slot: b, offset: 0 })
}

proof fn sorted_keys_ascend<S: Ordered + Copy + Owned>(index: Index<S>, slots: [Slot]) {
  require every slot in slots { index.is_used(slot) }, slots.all_distinct(slot => slot)
  require every j in 0..slots.size {
    every i in 0..j { not (index.key_at(slots[j]) < index.key_at(slots[i])) }
  }

  claim every j in 0..slots.size {
    every i in 0..j { index.key_at(slots[i]) < index.key_at(slots[j]) }
  } by {
    keys_are_distinct(index, slots[i], slots[j])
  }
}
