test "adding a unit by shifts agrees with adding it to each set in turn" (
  sets: List<UnitSet>,
  choices: UnitSet,
) {
  var expected = Set<UnitSet>()
  for set in sets {
    for unit in 0..max_units {
      if has_unit(choices, unit) and not has_unit(set, unit) { expected.add(set | (u8(1) << unit)) }
    }
  }

  grown = UnitSets.matching(set => sets.has(set)).plus_one_of(choices)
  for set in 0..256 { expect grown.has(u8(set)) == expected.has(u8(set)) }
}

fn listed(take sets: UnitSets) -> List<UnitSet> {
  var items = List<UnitSet>()
  while sets.pop() is some(set) { items.push(set) }
  items
}

test "the operations agree with a Set's" (left: Set<UnitSet>, right: Set<UnitSet>) {
  first = UnitSets.matching(set => left.has(set))
  second = UnitSets.matching(set => right.has(set))
  expect first.count() == left.size
  expect listed(first.intersection(second)) == left.intersection(right).keys().sorted()
  expect listed(first.difference(second)) == left.difference(right).keys().sorted()
}
