import ./samples { every_layout }

fn exactly(count: Int, group: [Opcode]) -> Clue { Clue { group, least: count, most: count } }

test "pairs leave a triangle and a star, and a count of all three chooses" {
  var clues = List<Clue>()
  for opcode in 0..3 {
    clues += [exactly(2, [opcode]), exactly(3, [opcode, (opcode + 1) % 3])]
  }

  (triangle, star) = (Layout([0b011, 0b110, 0b101]), Layout([0b0011, 0b0101, 0b1001]))

  expect Puzzle(3, clues).layouts(10) == [triangle, star]
  expect Puzzle(3, clues).layouts(1) == [triangle]
  expect Puzzle(3, clues + [exactly(4, [0, 1, 2])]).layouts(10) == [star]
  expect Puzzle(3, clues + [exactly(5, [0, 1, 2])]).layouts(10) == []
}

fn fits(sets: [UnitSet], clue: Clue) -> Bool {
  var covered: UnitSet = 0
  for opcode in clue.group { covered |= sets[opcode] }
  clue.least <= covered.count_ones() <= clue.most
}

type Bound = Int where 1 <= it <= max_units

test "the search finds what trying every layout does, each once" (ranges: [(Bound, Bound)?; 7]) {
  groups: List<List<Opcode>> = [[0], [1], [2], [0, 1], [0, 2], [1, 2], [0, 1, 2]]
  var clues = List<Clue>()
  for at, range in ranges {
    (one, other) = range else continue
    clues.push(Clue { group: groups[at], least: min(one, other), most: max(one, other) })
  }

  expected = every_layout(3).filter(sets => clues.all(clue => fits(sets, clue)))
  found = Puzzle(3, clues).layouts(10_000).map(layout => layout.units)
  expect found.sorted() == expected.map(sets => Layout(sets).units).sorted()
}
