// The steps of `FragmentMap.rename`, and the terms that its claims and theirs use.
//
// A *family* is all the keys that start with one beginning, and a key's *rest* is what follows it.

part of fragments

// Returns what follows `beginning` in each key that starts with it, in ascending order.
fn FragmentMap.rests_after(self, beginning: [S]) -> List<List<S>> {
  claim @is_whole_family(beginning, result)

  slots = @index.slots(:across([], beginning))
  rests = slots.map(slot => @index.key(slot)[beginning.size..].list())
  proof slots_give_the_family(self, beginning, slots, rests)
  rests
}

fn FragmentMap.remove_family(edit self, beginning: [S], rests: [List<S>]) -> List<V> {
  proved require @is_whole_family(beginning, rests)
  claim @is_without_family(old self, beginning)
  claim result.size == rests.size and @size() == (old self).size() - rests.size
  claim every i, value in result {
    identical(some(value), (old self).value_of(beginning + rests[i]))
  }

  var values = List<V>()
  for at, rest in rests {
    // Each rest takes one key out, and keeps its value.
    invariant values.size == at and @size() == (old self).size() - at

    // Each value is at its rest's position, which is how it finds its key again.
    invariant every i, value in values {
      identical(some(value), (old self).value_of(beginning + rests[i]))
    }

    invariant every key: List<S> {
      identical(
        @value_of(key),
        if is_in_family(key, beginning, rests[..at]) { none } else { (old self).value_of(key) },
      )
    }

    values.push(@remove(beginning + rest) else panic("each of these keys was just found"))
  }

  proof family_has_every_key(old self, beginning, rests)
  values
}

fn FragmentMap.put_family(edit self, beginning: [S], rests: [List<S>], take values: List<V>) {
  proved require rests.all_distinct(rest => rest) and values.size == rests.size
  proved require every rest in rests { @value_of(beginning + rest) is none }
  claim @size() == (old self).size() + rests.size
  claim every i, rest in rests {
    identical(@value_of(beginning + rest), some((old values)[i]))
  }

  claim every key: List<S> {
    is_in_family(key, beginning, rests) or identical(@value_of(key), (old self).value_of(key))
  }

  for at, value in take values {
    invariant @size() == (old self).size() + at
    invariant every i in 0..at {
      identical(@value_of(beginning + rests[i]), some((old values)[i]))
    }

    invariant every key: List<S> {
      is_in_family(key, beginning, rests[..at])
        or identical(@value_of(key), (old self).value_of(key))
    }

    _ = @put(beginning + rests[at], value)
  }
}

// Whether exactly this many keys start with the beginning.
pub spec fn FragmentMap.has_family_of(self, count: Int, beginning: [S]) -> Bool {
  any rests: List<List<S>> { @is_whole_family(beginning, rests) and rests.size == count }
}

// Whether the key is one that a rename leaves where it is, and also the new name of another.
pub spec fn FragmentMap.is_in_the_way(
  self,
  key: [S],
  old_beginning: [S],
  new_beginning: [S],
) -> Bool {
  @value_of(key) is not none
    and not occurs_at(key, old_beginning, 0)
    and @arriving_at(key, old_beginning, new_beginning) is not none
}

// The value that a rename brings to a key, or none if no key gets that name.
pub spec fn FragmentMap.arriving_at(self, key: [S], old_beginning: [S], new_beginning: [S]) -> V? {
  if not occurs_at(key, new_beginning, 0) { return none }
  @value_of(old_beginning + key[new_beginning.size..])
}

// What a key holds after a rename: the value that arrives, or else its own, unless that has left.
pub spec fn FragmentMap.value_once_renamed(
  self,
  key: [S],
  old_beginning: [S],
  new_beginning: [S],
) -> V? {
  arriving = @arriving_at(key, old_beginning, new_beginning)
  if arriving is not none or occurs_at(key, old_beginning, 0) { return arriving }
  @value_of(key)
}

// Whether the rests are just what follows the beginning in the keys that start with it, each once.
spec fn FragmentMap.is_whole_family(self, beginning: [S], rests: [List<S>]) -> Bool {
  opaque

  rests.all_distinct(rest => rest)
    and every rest: List<S> { rests.has(rest) == (@value_of(beginning + rest) is not none) }
}

// Whether the key is the beginning and then one of the rests.
spec fn is_in_family<S: Exact + Equal>(key: [S], beginning: [S], rests: [List<S>]) -> Bool {
  any rest in rests { key == beginning + rest }
}

// Whether the map is as it was before, except that it has no key with this beginning.
spec fn FragmentMap.is_without_family(self, before: FragmentMap<S, V>, beginning: [S]) -> Bool {
  every key: List<S> {
    if occurs_at(key, beginning, 0) {
      @value_of(key) is none
    } else {
      identical(@value_of(key), before.value_of(key))
    }
  }
}
