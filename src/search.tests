fn exactly(count: Int, group: [Opcode]) -> Clue { Clue { group, least: count, most: count } }

test "pairs leave a triangle and a star, and a count of all three chooses" {
  var clues = List<Clue>()
  for opcode in 0..3 {
    clues += [exactly(2, [opcode]), exactly(3, [opcode, (opcode + 1) % 3])]
  }

  (triangle, star) = (Layout([0b011, 0b110, 0b101]), Layout([0b0011, 0b0101, 0b1001]))

  expect Puzzle(3, clues).layouts(10) == [triangle, star]
  expect Puzzle(3, clues).layouts(1) == [triangle]
  expect Puzzle(3, clues + [exactly(4, [0, 1, 2])]).layouts(10) == [star]
  expect Puzzle(3, clues + [exactly(5, [0, 1, 2])]).layouts(10) == []
}

// Every layout of three opcodes, built a unit at a time. A unit runs one of eight sets of opcodes,
// and taking those in order gives each layout once.
fn every_layout(sets: [UnitSet; 3], unit: Int, least_kind: Int) -> List<[UnitSet; 3]> {
  if unit == max_units {
    return if sets.has(0) { [] } else { [sets] }
  }

  var all = List<[UnitSet; 3]>()
  for kind in least_kind..8 {
    var more = sets
    for opcode in 0..3 { more[opcode] |= u8(((kind >> opcode) & 1) << unit) }
    all.append(every_layout(more, unit + 1, kind))
  }

  all
}

const layouts_of_three = every_layout([0; 3], 0, 0)

fn fits(sets: [UnitSet], clue: Clue) -> Bool {
  var covered: UnitSet = 0
  for opcode in clue.group { covered |= sets[opcode] }
  clue.least <= covered.count_ones() <= clue.most
}

type UnitCount = Int where 1 <= it <= max_units

test "the search finds what trying every layout does, each once" (
  ranges: [(UnitCount, UnitCount)?; 7],
) {
  groups: List<List<Opcode>> = [[0], [1], [2], [0, 1], [0, 2], [1, 2], [0, 1, 2]]
  var clues = List<Clue>()
  for at, range in ranges {
    (one, other) = range else continue
    clues.push(Clue { group: groups[at], least: min(one, other), most: max(one, other) })
  }

  expected = layouts_of_three.filter(sets => clues.all(clue => fits(sets, clue)))
  found = Puzzle(3, clues).layouts(10_000).map(layout => layout.units)
  expect found.sorted() == expected.map(sets => Layout(sets).units).sorted()
}
