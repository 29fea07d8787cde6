// Examples of storing keys, and of finding them by a fragment or by wildcards.

import fragments { FragmentMap, Pattern }
import ./helpers { Stop, Ticket, catalog, found_by_parsed, listed }

test "a key has the value that was last put under it" {
  var stock = FragmentMap<u8, Int>.new()
  expect stock.is_empty() and stock.put("AB-1", 5) is none
  expect stock.put("AB-1", 7) == 5
  if edit stock.get("AB-1") is some(count) { count += 1 }
  expect stock.get("AB-1") == 8 and stock.size() == 1
  expect not stock.has("AB-") and not stock.has("B-1A") and not stock.has("")
  expect stock.remove("AB-1") == 8
  expect stock.remove("AB-1") is none and stock.is_empty()
}

test "the empty key is a key like any other" {
  var map = catalog(["", "a"])
  expect map.starting_with("").size == 2 and map.ending_with("").size == 2
  expect map.matching(Pattern.parse("", '*')).map(entry => entry.value) == [1]
  expect map.remove("") == 1
  expect listed(map.entries()) == "a"
}

test "a copy of a map doesn't change with the original" {
  var map = catalog(["ab", "cb"])
  before = map
  map.remove("ab")
  expect listed(before.ending_with("b")) == "ab cb" and listed(map.ending_with("b")) == "cb"
}

test "keys are found by their beginning or their ending, in order" {
  map = catalog(["bolt-m8", "nut-m8", "bolt-m10", "bolt", "m8-bolt"])
  expect listed(map.starting_with("bolt")) == "bolt bolt-m10 bolt-m8"
  expect listed(map.ending_with("m8")) == "bolt-m8 nut-m8"
  expect found_by_parsed(map, "bolt*8") == "bolt-m8" and found_by_parsed(map, "bolt") == "bolt"
  expect map.starting_with("bolts").is_empty() and map.ending_with("m").is_empty()
  expect map.entries().map(entry => entry.value) == [4, 3, 1, 5, 2]
}

test "a beginning and an ending can't claim the same symbols" {
  map = catalog(["a", "aba", "abba", "ababa"])
  expect found_by_parsed(map, "ab*ba") == "ababa abba"
  expect found_by_parsed(map, "a*a") == "aba ababa abba"
}

test "a key is listed once, however often the fragment repeats in it" {
  map = catalog(["banana", "bandana", "cab", "x", "y", "z"])
  expect listed(map.containing("an")) == "banana bandana"
  expect listed(map.containing("ana")) == "banana bandana"
  expect listed(map.containing("a")) == "banana bandana cab"
  expect found_by_parsed(map, "*ana*ana*") == ""
    and found_by_parsed(map, "*an*an*") == "banana bandana"
}

test "a fragment doesn't wrap from a key's end to its beginning" {
  map = catalog(["abc", "x", "y"])
  expect map.containing("ca").is_empty() and map.containing("abca").is_empty()
  expect listed(map.containing("abc")) == "abc"
}

test "a removed key isn't found, even when another takes its slot" {
  var map = catalog(["gull", "hawk", "owl"])
  map.remove("gull")
  map.put("tern", 9)
  expect map.containing("ul").is_empty() and map.starting_with("g").is_empty()
  expect listed(map.ending_with("l")) == "owl" and listed(map.containing("er")) == "tern"
}

test "a long key of one repeated symbol is found once, and removed whole" {
  long = "a".repeat(2000)
  var map = catalog([long, "b"])
  expect map.containing(long[1..]).size == 1 and map.containing("a").size == 1
  expect found_by_parsed(map, "{long[..1000]}*{long[..1000]}") == long
  expect found_by_parsed(map, "{long[..1001]}*{long[..1000]}") == ""
  expect map.remove(long) == 1
  expect listed(map.containing("")) == "b"
}

test "every byte can be in a key and be searched for" {
  var map = FragmentMap<u8, Int>.new()
  for n in 0..256 { map.put([u8(n), u8(n)], n) }
  for n in 0..256 {
    symbol = [u8(n)]
    both_ends = map.matching(Pattern.of_pieces([symbol, symbol]))
    for found in [
      map.starting_with(symbol),
      map.ending_with(symbol),
      map.containing(symbol),
      both_ends,
    ] {
      expect found.map(entry => copy entry.value) == [n]
    }
  }
}

test "symbols can be of any ordered type, and values needn't be copyable" {
  harbor = Stop { line: 1, name: "Harbor" }
  mill = Stop { line: -2, name: "Mill" }
  var routes = FragmentMap<Stop, Ticket>.new()
  _ = routes.put([harbor, mill, harbor], Ticket { number: 1 })
  _ = routes.put([mill, harbor], Ticket { number: 2 })
  expect routes.ending_with([harbor]).map(entry => entry.value.number) == [2, 1]
  expect routes.containing([harbor, mill]).map(entry => entry.value.number) == [1]
}
