#!/bin/sh
# Shows that a user's program doesn't compile if its map's symbols are or hold floats.
set -eu

mkdir -p tmp
program=tmp/symbols.stet
trap 'rm -f $program' EXIT

# Checks a program that makes a map with this type of symbol and this type of value.
check() {
  cat > $program <<END
import fragments { FragmentMap }

pub data Reading<T> { at: Int, level: T }
Reading is Ordered

fn main() { Console.print("{FragmentMap<$1, $2>.new().size()}") }
END
  stet check $program 2>&1
}

expect_accepted() {
  report=$(check "$1" "$2") || { echo "FragmentMap<$1, $2> was refused: $report"; exit 1; }
}

expect_refused() {
  if report=$(check "$1" Int); then echo "$1 was accepted as a symbol"; exit 1; fi
  echo "$report" | grep -q 'unmet-trait: .*a float' ||
    { echo "$1 was refused, but not for its float: $report"; exit 1; }
}

# Each shape is accepted with an Int in it, so it's the float that's refused.
for shape in 'T' '(Int, T)' 'List<T>' 'Reading<T>'; do
  expect_accepted "$(echo "$shape" | sed s/T/Int/)" Int
  expect_refused "$(echo "$shape" | sed s/T/F32/)"
  expect_refused "$(echo "$shape" | sed s/T/F64/)"
done

# Values are never compared, so they may be floats.
expect_accepted u8 F64

# A blank's range needs an order too, even with no map.
check_blank() {
  cat > $program <<END
import fragments { Pattern }

fn main() { Console.print("{Pattern<$1>.of_parts([:any_symbol]).matches([])}") }
END
  stet check $program 2>&1
}

report=$(check_blank Int) || { echo "a blank for an Int was refused: $report"; exit 1; }
check_blank F64 | grep -q 'unmet-trait: .*a float' ||
  { echo "a blank for a float wasn't refused"; exit 1; }
