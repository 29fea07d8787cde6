// Shows that a rename drops no value, by giving the values a cleanup that calls a port.

import fragments { FragmentMap, KeyTaken }

port Shelves {
  release(number: Int)
}

unique type Reservation { number: Int } cleanup Shelves.release(number)

type FakeShelves {}

FakeShelves is Shelves {
  fn release(self, _number: Int) {}
}

test "a rename runs no value's cleanup, even if it's refused" with Shelves = FakeShelves {} {
  var map = FragmentMap<u8, Reservation>.new()
  _ = map.put("a1", Reservation { number: 1 })
  _ = map.put("b1", Reservation { number: 2 })
  expect map.rename("a", "b") fails KeyTaken { .. }
  expect map.rename("a", "c") == 1
  expect Shelves.release never called
  expect map.entries().map(entry => entry.value.number) == [2, 1]
}
