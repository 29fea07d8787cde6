// Examples of renaming a family of keys.

import fragments { FragmentMap, KeyTaken, Pattern, byte_marks }
import ../inner/model
import ./helpers { Ticket, catalog, found_by_typed, listed }

fn contents(map: FragmentMap<u8, Int>) -> Text { listed(map.entries(), with_values: true) }

test "a renamed family is found by its new code, and not by its old one" {
  var map = catalog(["BLT-M6-BR", "BLT-M8-SS", "NUT-M8-SS"])
  expect map.rename("BLT-", "SCREW-") == 2
  expect contents(map) == "NUT-M8-SS=3 SCREW-M6-BR=1 SCREW-M8-SS=2" and map.size() == 3
  expect map.containing("LT-").is_empty() and map.get("BLT-M8-SS") is none
  expect found_by_typed(map, "*W-M[68]-*") == "SCREW-M6-BR SCREW-M8-SS"
  expect listed(map.ending_with("SS")) == "NUT-M8-SS SCREW-M8-SS"
  expect map.rename("SCREW-", "BLT-") == 2
  expect contents(map) == "BLT-M6-BR=1 BLT-M8-SS=2 NUT-M8-SS=3"
}

test "a rename replaces only the beginning, which may be the whole key" {
  var map = catalog(["ab", "abab", "cab"])
  expect map.rename("ab", "x") == 2
  expect contents(map) == "cab=3 x=1 xab=2"
}

test "either beginning of a rename may be empty" {
  var map = catalog(["", "M8"])
  expect map.rename("", "OLD-") == 2
  expect contents(map) == "OLD-=1 OLD-M8=2"
  expect map.rename("OLD-", "") == 2
  expect contents(map) == "=1 M8=2"
}

test "a rename takes its beginnings literally, and counts 0 if nothing changes" {
  var map = catalog(["a*1", "ab1"])
  expect map.rename("z", "y") == 0
  expect map.rename("ab", "ab") == 0
  expect contents(map) == "a*1=1 ab1=2"
  expect map.rename("a*", "?") == 1
  expect contents(map) == "?1=1 ab1=2"
}

test "a rename moves values that can't be copied" {
  var map = FragmentMap<Int, Ticket>.new()
  _ = map.put([7, 1], Ticket { number: 1 })
  _ = map.put([7, 2, 7], Ticket { number: 2 })
  _ = map.put([8], Ticket { number: 3 })
  expect map.rename([7], [-1, 0]) == 2
  expect map.entries().map(entry => (entry.key.list(), entry.value.number))
    == [([-1, 0, 1], 1), ([-1, 0, 2, 7], 2), ([8], 3)]
}

test "a rename that would replace other keys names the least, and changes nothing" {
  var map = catalog(["B3", "B2", "A3", "A2", "A1"])
  expect map.rename("A", "B") fails KeyTaken { key: ['B', '2'] }
  expect contents(map) == "A1=5 A2=4 A3=3 B2=2 B3=1"
  map.remove("B2")
  expect map.rename("A", "B") fails KeyTaken { key: ['B', '3'] }
  map.remove("B3")
  expect map.rename("A", "B") == 3
  expect contents(map) == "B1=5 B2=4 B3=3"
}

test "a refused rename says why in words" {
  var map = catalog(["A1", "B1"])
  _ = map.rename("A", "B") catch taken {
    expect taken.key == "B1".bytes
    expect "{taken}" == "the rename would replace a key that's already in the map"
    return
  }

  panic("the rename wasn't refused")
}

test "a key can take the place of one that's renamed with it, but not of one that stays" {
  var map = catalog(["a", "aa", "aaa"])
  expect map.rename("a", "aa") == 3
  expect contents(map) == "aa=1 aaa=2 aaaa=3"
  expect map.rename("aa", "a") == 3
  expect map.rename("aa", "a") fails KeyTaken { key: ['a'] }
  expect contents(map) == "a=1 aa=2 aaa=3"
}

test "one pattern serves a map and its copy, which are renamed apart" {
  var map = catalog(["BLT-M6", "BLT-M8", "NUT-M8"])
  wanted = Pattern<u8>.typed("B*-M[68]", byte_marks)
  var other = copy map
  expect other.rename("BLT-", "PIN-") == 2
  expect map.rename("NUT-", "BNUT-") == 1
  expect listed(map.matching(wanted), with_values: true) == "BLT-M6=1 BLT-M8=2 BNUT-M8=3"
  expect other.matching(wanted).is_empty()
  expect contents(other) == "NUT-M8=3 PIN-M6=1 PIN-M8=2"
}

test "ten keys are renamed among 100,000" {
  set_time_limit(120s)
  var map = catalog(model.many_codes())
  expect map.rename("BLT-M8-4173", "OLD-4173") == 10
  expect map.starting_with("OLD-").map(entry => (entry.key.utf8_lossy(), copy entry.value))
    == List.filled_by(10, n => ("OLD-4173{n}-SS", 41731 + n))
  expect map.size() == 100_000
}
