#!/bin/sh
# Shows that a user's program doesn't compile if its map's symbols are or hold floats, or if it makes
# a blank for a float.
set -eu

mkdir -p tmp
program=tmp/symbols.stet
trap 'rm -f $program' EXIT

# Checks a program that prints this expression.
check() {
  cat > $program <<END
import fragments

pub data Reading<T> { at: Int, level: T }
Reading is Ordered

fn main() { Console.print("{$1}") }
END
  stet check $program 2>&1
}

expect_accepted() {
  report=$(check "$1") || { echo "$1 was refused: $report"; exit 1; }
}

# The expression is accepted with Int for its T, so it's the float that's refused.
expect_floats_refused() {
  expect_accepted "$(echo "$1" | sed s/T/Int/)"
  for float in F32 F64; do
    expression=$(echo "$1" | sed s/T/$float/)
    if report=$(check "$expression"); then echo "$expression was accepted"; exit 1; fi
    echo "$report" | grep -q 'unmet-trait: .*a float' ||
      { echo "$expression was refused, but not for its float: $report"; exit 1; }
  done
}

for symbol in 'T' '(Int, T)' 'List<T>' 'Reading<T>'; do
  expect_floats_refused "fragments.FragmentMap<$symbol, Int>.new().size()"
done

# A blank's range needs an order too, even with no map.
expect_floats_refused 'fragments.Pattern<T>.of_parts([:any_symbol]).matches([])'

# Values are never compared, so they may be floats.
expect_accepted 'fragments.FragmentMap<u8, F64>.new().size()'
