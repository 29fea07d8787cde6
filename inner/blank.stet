// A blank in a pattern, which stands for exactly one symbol.

// What a choice lists. A range includes both of its ends, so a backward one holds no symbol.
pub type Member<S> = symbol(S) | range(low: S, high: S)

// A blank allows the symbols that its members hold, or else all those outside them.
//
// A pattern without blanks works for symbols that have no order, so `Pattern.matches` can't ask for
// one. A blank brings the order with it instead, in `holds`, which is always `member_holds`.
pub type Blank<S: Equal + Copy + Owned> {
  members: List<Member<S>>,
  is_outside: Bool,
  holds: fn(Member<S>, S) -> Bool,
}

Blank is Equal

// Asking for `Key` rules out floats, as it does for a map.
pub fn Blank.new<S: Key + Ordered>(members: [Member<S>], is_outside: Bool) -> Blank<S> {
  claim every symbol: S {
    result.is_allowed(symbol) == (is_in_choice(symbol, members) != is_outside)
  }

  Blank { members: members.list(), is_outside, holds: member_holds }
}

// Returns the blank that allows every symbol.
pub fn Blank.any_symbol<S: Key + Ordered>() -> Blank<S> { Blank.new([], is_outside: true) }

pub fn Blank.allows(self, symbol: S) -> Bool {
  claim result == @is_allowed(symbol)

  @members.any(member => @holds(member, symbol)) != @is_outside
}

fn member_holds<S: Ordered>(member: Member<S>, symbol: S) -> Bool {
  match member {
    :symbol(listed) => listed == symbol
    :range(low, high) => low <= symbol <= high
  }
}

pub spec fn Blank.is_allowed(self, symbol: S) -> Bool {
  (any member in @members { @holds(member, symbol) }) != @is_outside
}

pub spec fn is_in_choice<S: Ordered>(symbol: S, members: [Member<S>]) -> Bool {
  any member in members {
    (member is :symbol(listed) and symbol == listed)
      or (member is :range(low, high) and low <= symbol and symbol <= high)
  }
}
