// The terms and lemmas behind the claim that the search misses no layout.
//
// It loses nothing by taking only the first units of each run. Trading the names of two neighbors
// within a run changes no count and no placed opcode, and such trades can pack any set.
part of search

// The sets fit, and agree with those placed so far.
spec fn Puzzle.completes(self, placed: [UnitSet], sets: [UnitSet]) -> Bool {
  @fits(sets)
    and sets.size == placed.size
    and every opcode, units in placed { units == 0 or sets[opcode] == units }
}

// Nothing that could still lead to a layout has been struck from the options.
spec fn Puzzle.leaves_open(self, placed: [UnitSet], options: [UnitSets]) -> Bool {
  every sets: List<UnitSet> {
    if @completes(placed, sets) { is_within(sets, options) }
  }
}

// The options as they were when the undo list had this size.
spec fn rewound(options: [UnitSets], undo: [(Opcode, UnitSets)], size: Int) -> [UnitSets] {
  decreases undo.size

  if undo.size <= max(size, 0) { return options }
  (opcode, before) = undo[undo.size - 1]
  earlier = if opcode < options.size { options.with_item_at(opcode, before) } else { options }
  rewound(earlier, undo[..undo.size - 1], size)
}

// The set has all of each run, or none of it.
spec fn is_whole_runs(set: UnitSet, run_starts: UnitSet) -> Bool {
  ((set ^ (set <<% 1)) & ~run_starts) == 0
}

spec fn are_runs_for(run_starts: UnitSet, placed: [UnitSet]) -> Bool {
  has_unit(run_starts, 0) and every units in placed { is_whole_runs(units, run_starts) }
}

// The set, once `unit` and the one below it have traded names.
spec fn traded(set: UnitSet, unit: Int) -> UnitSet {
  require 1 <= unit < max_units

  if has_unit(set, unit) == has_unit(set, unit - 1) { set } else { set ^ (u8(3) <<% (unit - 1)) }
}

spec fn all_traded(sets: [UnitSet], unit: Int) -> [UnitSet] {
  require 1 <= unit < max_units

  sets.map(set => traded(set, unit))
}

proof fn trade_keeps_count(set: UnitSet, unit: Int) {
  require 1 <= unit < max_units
  claim traded(set, unit).count_ones() == set.count_ones()
}

proof fn trade_keeps_union(one: UnitSet, other: UnitSet, unit: Int) {
  require 1 <= unit < max_units
  claim traded(one | other, unit) == (traded(one, unit) | traded(other, unit))
}

proof fn trade_keeps_groups(sets: [UnitSet], group: [Opcode], unit: Int) {
  require 1 <= unit < max_units
  claim units_of(all_traded(sets, unit), group) == traded(units_of(sets, group), unit)

  if group.size > 0 {
    trade_keeps_groups(sets, group[..group.size - 1], unit)
    trade_keeps_union(
      units_of(sets, group[..group.size - 1]),
      sets.get(group[group.size - 1]) else 0,
      unit,
    )
  }
}

proof fn trade_is_renaming(sets: [UnitSet], unit: Int) {
  require 1 <= unit < max_units
  claim is_renaming(all_traded(sets, unit), sets)

  after = all_traded(sets, unit)
  prove role(after, unit) == role(sets, unit - 1)
  prove role(after, unit - 1) == role(sets, unit)
  prove every other in 0..max_units {
    other == unit or other == unit - 1 or role(after, other) == role(sets, other)
  }

  prove roles(after) == roles(sets).swapped(unit - 1, unit)
}

proof fn trade_still_fits(puzzle: Puzzle, sets: [UnitSet], unit: Int) {
  require 1 <= unit < max_units, puzzle.fits(sets)
  claim puzzle.fits(all_traded(sets, unit))

  after = all_traded(sets, unit)
  prove every opcode, set in sets { puzzle.options[opcode].has(after[opcode]) } by {
    trade_keeps_count(set, unit)
  }

  prove every clue in puzzle.clues { clue.fits(after) } by {
    trade_keeps_groups(sets, clue.group, unit)
  }
}

// The set's units that follow a gap in their run.
spec fn unpacked(set: UnitSet, run_starts: UnitSet) -> UnitSet { set & ~(set <<% 1) & ~run_starts }

// The renaming of `sets` that the search meets when it places this opcode next.
spec fn repacked(puzzle: Puzzle, sets: [UnitSet], opcode: Int, run_starts: UnitSet) -> [UnitSet] {
  opaque

  require 0 <= opcode < sets.size, has_unit(run_starts, 0), puzzle.fits(sets)
  decreases Int(sets[opcode])
  claim is_renaming(result, sets) and puzzle.fits(result)
  claim is_packed(result[opcode], run_starts)
  claim every at, set in sets {
    if is_whole_runs(set, run_starts) { result[at] == set }
  }

  chosen = sets[opcode]
  if is_packed(chosen, run_starts) { return sets }
  unit = unpacked(chosen, run_starts).trailing_zeros()
  prove 1 <= unit < max_units and traded(chosen, unit) < chosen
  prove every set: UnitSet {
    if is_whole_runs(set, run_starts) { traded(set, unit) == set }
  }

  trade_is_renaming(sets, unit)
  trade_still_fits(puzzle, sets, unit)
  final = repacked(puzzle, all_traded(sets, unit), opcode, run_starts)
  permutation_transitive(roles(final), roles(all_traded(sets, unit)), roles(sets))
  final
}

proof fn packed_is_enough(
  puzzle: Puzzle,
  found: [Layout],
  placed: [UnitSet],
  opcode: Int,
  run_starts: UnitSet,
) {
  require 0 <= opcode < placed.size, are_runs_for(run_starts, placed)
  require every sets: List<UnitSet> {
    if puzzle.completes(placed, sets) and is_packed(sets[opcode], run_starts) {
      is_among(sets, found)
    }
  }

  claim every sets: List<UnitSet> {
    if puzzle.completes(placed, sets) { is_among(sets, found) }
  } by {
    met = repacked(puzzle, sets, opcode, run_starts)
    prove puzzle.completes(placed, met)
  }
}

// A renaming of `sets` in which the units of just `one` come first, then those that the two share,
// and then those of just `other`.
pub spec fn lined_up(puzzle: Puzzle, sets: [UnitSet], one: Opcode, other: Opcode) -> [UnitSet] {
  opaque

  require one < sets.size, other < sets.size, puzzle.fits(sets)
  decreases (Int(sets[one]), Int(sets[one] ^ sets[other]))
  claim result.size == sets.size and puzzle.fits(result)
  claim overlap(result[one], result[other]) == overlap(sets[one], sets[other])
  claim out_of_line(result[one], result[other]) == 0

  misplaced = out_of_line(sets[one], sets[other])
  if misplaced == 0 { return sets }
  unit = misplaced.trailing_zeros()
  trade_lines_up(sets[one], sets[other], unit)
  trade_still_fits(puzzle, sets, unit)
  lined_up(puzzle, all_traded(sets, unit), one, other)
}

// How many units each has, and how many they share.
pub spec fn overlap(one: UnitSet, other: UnitSet) -> (Int, Int, Int) {
  (one.count_ones(), other.count_ones(), (one & other).count_ones())
}

// The units that belong before the one below them.
pub spec fn out_of_line(one: UnitSet, other: UnitSet) -> UnitSet {
  unpacked(one, one_run) | unpacked(one ^ other, split_runs(one_run, one))
}

proof fn trade_lines_up(one: UnitSet, other: UnitSet, unit: Int) {
  require out_of_line(one, other) != 0, unit == out_of_line(one, other).trailing_zeros()
  claim 1 <= unit < max_units
  claim overlap(traded(one, unit), traded(other, unit)) == overlap(one, other)
  claim traded(one, unit) < one
    or (traded(one, unit) == one and (one ^ traded(other, unit)) < (one ^ other))
}
