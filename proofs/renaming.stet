// Why taking a family of keys out, and putting it back under a new beginning, renames it.

part of fragments

proof fn slots_give_the_family<S: Key + Ordered + Copy + Owned, V: Owned>(
  map: FragmentMap<S, V>,
  beginning: [S],
  slots: [Slot],
  rests: [List<S>],
) {
  require every slot: Slot {
    slots.has(slot) == (map.index.is_used(slot) and occurs_at(map.index.key_at(slot), beginning, 0))
  }

  require slots.all_distinct(slot => slot), rests.size == slots.size
  require every i, rest in rests { map.index.holds(slots[i], beginning + rest) }

  claim map.is_whole_family(beginning, rests)
}

proof fn family_has_every_key<S: Key + Ordered + Copy + Owned, V: Owned>(
  map: FragmentMap<S, V>,
  beginning: [S],
  rests: [List<S>],
) {
  require map.is_whole_family(beginning, rests)

  claim every key: List<S> {
    is_in_family(key, beginning, rests)
      == (occurs_at(key, beginning, 0) and map.value_of(key) is not none)
  } by {
    if occurs_at(key, beginning, 0) { prove key == beginning + key[beginning.size..] }
  }
}

proof fn new_names_are_free<S: Key + Ordered + Copy + Owned, V: Owned>(
  before: FragmentMap<S, V>,
  emptied: FragmentMap<S, V>,
  old_beginning: [S],
  new_beginning: [S],
  rests: [List<S>],
) {
  require before.is_whole_family(old_beginning, rests)
  require emptied.is_without_family(before, old_beginning)
  require every rest in rests {
    key = new_beginning + rest
    occurs_at(key, old_beginning, 0) or before.value_of(key) is none
  }

  claim every rest in rests { emptied.value_of(new_beginning + rest) is none }
  claim every key: List<S> { not before.is_in_the_way(key, old_beginning, new_beginning) }
}

proof fn moving_is_renaming<S: Key + Ordered + Copy + Owned, V: Owned>(
  before: FragmentMap<S, V>,
  emptied: FragmentMap<S, V>,
  after: FragmentMap<S, V>,
  old_beginning: [S],
  new_beginning: [S],
  rests: [List<S>],
) {
  require before.is_whole_family(old_beginning, rests)
  require emptied.is_without_family(before, old_beginning)
  require every rest in rests {
    identical(after.value_of(new_beginning + rest), before.value_of(old_beginning + rest))
  }

  require every key: List<S> {
    is_in_family(key, new_beginning, rests) or identical(after.value_of(key), emptied.value_of(key))
  }

  claim every key: List<S> {
    identical(after.value_of(key), before.value_once_renamed(key, old_beginning, new_beginning))
  } by {
    if occurs_at(key, new_beginning, 0) and rests.find(key[new_beginning.size..]) is some(at) {
      prove key == new_beginning + rests[at]
    } else {
      prove before.arriving_at(key, old_beginning, new_beginning) is none
    }
  }
}
