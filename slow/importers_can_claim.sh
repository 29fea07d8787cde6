#!/bin/sh
# Shows that a project that imports the package can prove claims of its own about the map, with no
# steps. That has the package's claims proved again, for the project's types.
set -eu

package=$(pwd)
scratch=$(mktemp -d)
trap 'rm -rf "$scratch"' EXIT

# Proves a new project, whose main file comes from the input. The argument describes it.
expect_proved() {
  cat > "$scratch/main.stet"
  rm -rf "$scratch/app"
  cd "$scratch"
  stet new app tool empty > /dev/null
  cd app
  report=$(stet add "$package" parts/fragments 2>&1) || { echo "$report"; exit 1; }
  mv ../main.stet src/main.stet
  report=$(stet prove 2>&1) || { echo "For $1: $report"; exit 1; }
}

# Takes a type of symbol, a type of value, a value and a search.
expect_key_is_found() {
  expect_proved "$4, from $1 to $2" <<END
import parts/fragments { FragmentMap }

fn finds(edit map: FragmentMap<$1, $2>, key: [$1]) -> Bool {
  claim result

  map.put(key, $3)
  map.$4(key).any(entry => entry.key == key)
}

fn main() {
  var map = FragmentMap<$1, $2>.new()
  Console.print("{finds(edit map, [])}")
}
END
}

for symbol in Char Text u16 u32 'List<u8>' u8 Int; do
  expect_key_is_found "$symbol" Int 1 starting_with
done

expect_key_is_found Char Text '"a"' starting_with
expect_key_is_found Char Int 1 ending_with
expect_key_is_found Char Int 1 containing
