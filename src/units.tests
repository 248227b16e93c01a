test "adding a unit by shifts agrees with adding it to each set in turn" (
  sets: List<UnitSet>,
  choices: UnitSet,
) {
  var expected = Set<UnitSet>()
  for set in sets {
    for unit in 0..max_units {
      if has_unit(choices, unit) and not has_unit(set, unit) { expected.add(set | (u8(1) << unit)) }
    }
  }

  grown = UnitSets.matching(set => sets.has(set)).plus_one_of(choices)
  for set in 0..256 { expect grown.has(u8(set)) == expected.has(u8(set)) }
}
