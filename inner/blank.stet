// A blank in a pattern, which stands for exactly one symbol.

// Up to this size, trying each of a choice's members is quicker than sorting and searching them.
const max_short_choice = 8

// What a choice lists. A range includes both of its ends, so a backward one holds no symbol.
pub type Member<S> = symbol(S) | range(low: S, high: S)

// A blank allows the symbols that its members hold, or else all those outside them.
//
// A pattern without blanks works for symbols that have no order, so `Pattern.matches` can't ask for
// one. A blank brings the order with it instead, in `lookup`.
pub type Blank<S: Equal + Copy + Owned> {
  members: List<Member<S>>,
  is_outside: Bool,
  lookup: fn([Member<S>], S) -> Bool,  // Whichever of the two searches below suits the members.
}

Blank is Equal

// Asking for `Key` rules out floats, as it does for a map.
pub fn Blank.new<S: Key + Ordered>(members: [Member<S>], is_outside: Bool) -> Blank<S> {
  claim every symbol: S {
    result.is_allowed(symbol) == (is_in_choice(symbol, members) != is_outside)
  }

  var kept = members.list()
  if kept.size > max_short_choice {
    kept = merged(sorted(kept))

    // Merging may leave only a few.
    if kept.size > max_short_choice {
      return Blank { members: kept, is_outside, lookup: binary_search }
    }
  }

  Blank { members: kept, is_outside, lookup: linear_search }
}

// Returns the blank that allows every symbol.
pub fn Blank.any_symbol<S: Key + Ordered>() -> Blank<S> { Blank.new([], is_outside: true) }

pub fn Blank.allows(self, symbol: S) -> Bool {
  claim result == @is_allowed(symbol)

  @lookup(@members, symbol) != @is_outside
}

fn linear_search<S: Ordered>(members: [Member<S>], symbol: S) -> Bool {
  claim result == is_in_choice(symbol, members)

  members.any(member => member.holds(symbol))
}

fn binary_search<S: Ordered>(members: [Member<S>], symbol: S) -> Bool {
  claim if are_merged(members) { result == is_in_choice(symbol, members) }

  at = members.partition_point(member => member.high() < symbol)
  at < members.size and members[at].holds(symbol)
}

fn sorted<S: Ordered + Copy + Owned>(take members: List<Member<S>>) -> List<Member<S>> {
  claim start_in_order(result) and hold_the_same(result, old members)

  members.sort_with((a, b) => a.low() < b.low())
  members
}

// Joins the members that overlap, and leaves out the backward ranges.
fn merged<S: Ordered + Copy + Owned>(members: [Member<S>]) -> List<Member<S>> {
  // As a `proved require`, the condition would have every importer prove this, for its own symbols.
  claim if start_in_order(members) { are_merged(result) and hold_the_same(result, members) }

  var kept = List<Member<S>>()
  for at, member in members {
    invariant if start_in_order(members) {
      are_merged(kept) and hold_the_same(kept, members[..at]) and every i in at..members.size {
        every done in kept { done.low() <= members[i].low() }
      }
    }

    if member.high() < member.low() { continue }
    last = kept.size - 1
    if last < 0 or kept[last].high() < member.low() {
      kept.push(member)
    } else if kept[last].high() < member.high() {
      kept[last] = :range(kept[last].low(), member.high())
    }
  }

  kept
}

fn Member.holds<S: Ordered>(self, symbol: S) -> Bool {
  match self {
    :symbol(listed) => listed == symbol
    :range(low, high) => low <= symbol <= high
  }
}

fn Member.low(self) -> read S {
  match self {
    :symbol(low) | :range(low, _) => low
  }
}

fn Member.high(self) -> read S {
  match self {
    :symbol(high) | :range(_, high) => high
  }
}

pub spec fn Blank.is_allowed(self, symbol: S) -> Bool { @lookup(@members, symbol) != @is_outside }

pub spec fn is_in_choice<S: Ordered>(symbol: S, members: [Member<S>]) -> Bool {
  any member in members {
    (member is :symbol(listed) and symbol == listed)
      or (member is :range(low, high) and low <= symbol and symbol <= high)
  }
}

spec fn hold_the_same<S: Ordered>(members: [Member<S>], others: [Member<S>]) -> Bool {
  every symbol: S {
    is_in_choice(symbol, members) == is_in_choice(symbol, others)
  }
}

// Whether no member starts before an earlier one does.
spec fn start_in_order<S: Ordered>(members: [Member<S>]) -> Bool {
  members.sorted((a, b) => a.low() < b.low())
}

// Whether no member is backward, and each ends before the later ones start.
spec fn are_merged<S: Ordered>(members: [Member<S>]) -> Bool {
  every j, member in members {
    member.low() <= member.high() and every i in 0..j { members[i].high() < member.low() }
  }
}
