// Why the cuts stay in order, and why a search among them finds the right ones.

part of index

proof fn insert_keeps_order<S: Ordered>(keys: Keys<S>, cuts: Rope<Cut>, at: Int, new: Cut) {
  spec all = cuts.items()

  require is_in_order(keys, all), is_in_a_key(keys, new), 0 <= at <= all.size
  require every i, cut in all { (i < at) == spelled(keys, cut).precedes(spelled(keys, new)) }
  require every cut in all { spelled(keys, cut) != spelled(keys, new) }

  claim is_in_order(keys, all[..at] + [new] + all[at..])
}

proof fn is_at_its_position<S: Ordered>(keys: Keys<S>, cuts: Rope<Cut>, at: Int, own: Cut) {
  spec all = cuts.items()

  require is_in_order(keys, all), all.has(own), 0 <= at <= all.size
  require every i, cut in all { (i < at) == spelled(keys, cut).precedes(spelled(keys, own)) }

  claim all.get(at) == own
}
