import random

expect Layout([0b1010, 0b1000, 0b1000_0000]).units == [0b011, 0b001, 0b100]

// Each two instructions share one unit in both of these, but all three do only in the second.
expect Layout([0b011, 0b110, 0b101]) != Layout([0b0011, 0b0101, 0b1001])

test "renaming the units gives the same layout" (sets: List<UnitSet>, seed: u32) {
  var rng = random.new(seed), order = List.filled_by(max_units, unit => unit)
  rng.shuffle(edit order)
  expect Layout(sets.map(set => renumbered(set, order))) == Layout(sets)
}
