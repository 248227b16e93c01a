// A second way to find the layouts that fit, for machines with too many instructions to try every
// layout. It works from the true machine, and shares no code with the survey or the search.
import ./handbook { Opcode, Width, max_units }
import ./rivalry { Rivalry }
import ./units { UnitSet }

// The layouts that give every group of opcodes as many units as `truth` does, up to the width. It
// stops at `limit` of them.
pub fn look_alikes(truth: [UnitSet], width: Width, limit: Int) -> List<List<UnitSet>> {
  completions([], truth.size, group_counts(truth, width), width, limit)
}

// Whether the two share a unit in all of those layouts, however many there are.
pub fn true_rivalry(truth: [UnitSet], width: Width, one: Opcode, other: Opcode) -> Rivalry {
  if one == other { return :compete }

  // The pair goes first. Those with many units can go almost anywhere, so they come last.
  rest = List.filled_by(truth.size, at => at).filter(at => at != one and at != other)
  order = [one, other] + rest.sorted_by(at => truth[at].count_ones())
  counts = group_counts(order.map(at => truth[at]), width)

  sharing = completions([], 2, counts, width, Int.max_value())
    .filter(pair => not completions(pair, truth.size, counts, width, 1).is_empty())
    .map(pair => (pair[0] & pair[1]) != 0)

  if not sharing.has(false) { :compete } else if sharing.has(true) { :in_doubt } else { :apart }
}

// Adds opcodes to `start` until there are `size` of them, trying every set of units for each.
fn completions(
  start: [UnitSet],
  size: Int,
  counts: [Int],
  width: Width,
  limit: Int,
) -> List<List<UnitSet>> {
  if start.size == size { return [copy start] }

  groups = group_units(start)
  var found = List<List<UnitSet>>(), seen = Set<List<Int>>()
  for value in 1..256 {
    units = u8(value)
    fits = every group, others in groups {
      min((others | units).count_ones(), width) == counts[groups.size + group]
    }

    if not fits or not seen.add(unit_kinds(start + [units])) { continue }
    found += completions(start + [units], size, counts, width, limit - found.size)
    if found.size == limit { break }
  }

  found
}

// The units of each group of opcodes. Bit n of a position says whether opcode n is in its group.
fn group_units(sets: [UnitSet]) -> List<UnitSet> {
  var groups: List<UnitSet> = [0]
  for units in sets { groups += groups.map(others => others | units) }
  groups
}

fn group_counts(sets: [UnitSet], width: Width) -> List<Int> {
  group_units(sets).map(units => min(units.count_ones(), width))
}

// What's left of a layout without its units' names: the set of opcodes that each one runs.
pub fn unit_kinds(sets: [UnitSet]) -> List<Int> {
  var kinds = List.filled(max_units, 0)
  for opcode, units in sets {
    for unit in 0..max_units { kinds[unit] |= Int((units >> unit) & 1) << opcode }
  }

  kinds.sorted()
}
