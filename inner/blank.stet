// A blank in a pattern, which stands for exactly one symbol.

// Up to this size, trying each of a choice's members is quicker than sorting and searching them.
const max_short_choice = 8

// What a choice lists. A range includes both of its ends, so a backward one holds no symbol.
pub type Member<S> = symbol(S) | range(low: S, high: S)

// A blank allows the symbols that its members hold, or else all those outside them.
//
// A pattern without blanks works for symbols that have no order, so `Pattern.matches` can't ask for
// one. A blank brings the order with it instead, in `holds`, which is always `choice_holds`.
pub type Blank<S: Equal + Copy + Owned> {
  members: List<Member<S>>,  // Unless there are only a few, they ascend and don't overlap.
  is_outside: Bool,
  holds: fn([Member<S>], S) -> Bool,
}

Blank is Equal

// Asking for `Key` rules out floats, as it does for a map.
pub fn Blank.new<S: Key + Ordered>(members: [Member<S>], is_outside: Bool) -> Blank<S> {
  claim every symbol: S {
    result.is_allowed(symbol) == (is_in_choice(symbol, members) != is_outside)
  }

  kept = if members.size <= max_short_choice { members.list() } else { merged(sorted(members)) }
  Blank { members: kept, is_outside, holds: choice_holds }
}

// Returns the blank that allows every symbol.
pub fn Blank.any_symbol<S: Key + Ordered>() -> Blank<S> { Blank.new([], is_outside: true) }

pub fn Blank.allows(self, symbol: S) -> Bool {
  claim result == @is_allowed(symbol)

  @holds(@members, symbol) != @is_outside
}

fn choice_holds<S: Ordered>(members: [Member<S>], symbol: S) -> Bool {
  claim if members.size <= max_short_choice or is_ascending(members) {
    result == is_in_choice(symbol, members)
  }

  if members.size > max_short_choice { return long_choice_holds(members, symbol) }
  members.any(member => member.holds(symbol))
}

// Short choices are slower if this is written out in `choice_holds`.
fn long_choice_holds<S: Ordered>(members: [Member<S>], symbol: S) -> Bool {
  claim if is_ascending(members) { result == is_in_choice(symbol, members) }

  at = members.partition_point(member => member.high() < symbol)
  at < members.size and members[at].holds(symbol)
}

fn sorted<S: Ordered + Copy + Owned>(members: [Member<S>]) -> List<Member<S>> {
  claim is_sorted(result) and hold_the_same(result, members)

  var all = members.list()
  all.sort_with((a, b) => a.low() < b.low())
  all
}

// Joins the members that overlap, and leaves out the backward ranges.
fn merged<S: Ordered + Copy + Owned>(members: [Member<S>]) -> List<Member<S>> {
  // As a `proved require`, the condition would have every importer prove this, for its own symbols.
  claim if is_sorted(members) { is_ascending(result) and hold_the_same(result, members) }

  var kept = List<Member<S>>()
  for at, member in members {
    invariant if is_sorted(members) {
      is_ascending(kept) and hold_the_same(kept, members[..at]) and every i in at..members.size {
        every done in kept { done.low() <= members[i].low() }
      }
    }

    if member.high() < member.low() { continue }
    last = kept.size - 1
    if last < 0 or kept[last].high() < member.low() {
      kept.push(member)
    } else if kept[last].high() < member.high() {
      kept[last] = :range(kept[last].low(), member.high())
    }
  }

  kept
}

fn Member.holds<S: Ordered>(self, symbol: S) -> Bool {
  match self {
    :symbol(listed) => listed == symbol
    :range(low, high) => low <= symbol <= high
  }
}

fn Member.low(self) -> read S {
  match self {
    :symbol(low) | :range(low, _) => low
  }
}

fn Member.high(self) -> read S {
  match self {
    :symbol(high) | :range(_, high) => high
  }
}

pub spec fn Blank.is_allowed(self, symbol: S) -> Bool { @holds(@members, symbol) != @is_outside }

pub spec fn is_in_choice<S: Ordered>(symbol: S, members: [Member<S>]) -> Bool {
  any member in members {
    (member is :symbol(listed) and symbol == listed)
      or (member is :range(low, high) and low <= symbol and symbol <= high)
  }
}

spec fn hold_the_same<S: Ordered>(members: [Member<S>], others: [Member<S>]) -> Bool {
  every symbol: S {
    is_in_choice(symbol, members) == is_in_choice(symbol, others)
  }
}

// Whether no member starts before an earlier one does.
spec fn is_sorted<S: Ordered>(members: [Member<S>]) -> Bool {
  members.sorted((a, b) => a.low() < b.low())
}

// Whether no member is backward, and each ends before the later ones start.
spec fn is_ascending<S: Ordered>(members: [Member<S>]) -> Bool {
  every j, member in members {
    member.low() <= member.high() and every i in 0..j { members[i].high() < member.low() }
  }
}
