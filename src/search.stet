// Finds the layouts that fit a list of clues, by an exhaustive backtracking search.
part proofs/search

import ./handbook { Opcode, max_units }
import ./layout { Layout, is_among, is_renaming, role, roles }
import ./units { UnitSet, UnitSets, has_unit }

// These different opcodes have from `least` to `most` units between them.
pub data Clue { group: List<Opcode>, least: Int, most: Int } where 1 <= least <= most <= max_units

// The units that the group has between them, if each opcode has those in `sets`.
pub spec fn units_of(sets: [UnitSet], group: [Opcode]) -> UnitSet {
  opcode = group.last() else return 0
  units_of(sets, group[..group.size - 1]) | (sets.get(opcode) else 0)
}

pub spec fn Clue.fits(self, sets: [UnitSet]) -> Bool {
  @least <= units_of(sets, @group).count_ones() <= @most
}

pub type Puzzle {
  options: List<UnitSets>,     // for each opcode, the sets that the clues about it alone allow
  sizes: List<Int>,            // for each opcode, the fewest units that those clues allow
  clues: List<Clue>,           // those about several opcodes
  clues_of: List<List<Size>>,  // for each opcode, the positions of those that name it
}
  // No clue names a unit, so only the size of a set decides whether it's an option.
  claim every options in @options { goes_by_size(options) }

spec fn goes_by_size(options: UnitSets) -> Bool {
  every one: UnitSet {
    every other: UnitSet {
      if options.has(one) and other.count_ones() == one.count_ones() { options.has(other) }
    }
  }
}

pub spec fn Puzzle.fits(self, sets: [UnitSet]) -> Bool {
  is_within(sets, @options) and every clue in @clues { clue.fits(sets) }
}

spec fn is_within(sets: [UnitSet], options: [UnitSets]) -> Bool {
  sets.size == options.size and every opcode, set in sets { options[opcode].has(set) }
}

// What the search looks up. It's a type so that the prover knows what each entry holds.
type Tables { exceeding: List<List<UnitSets>>, packed: List<UnitSets> }
  // `exceeding[n][set]` has the sets that make more than n units together with `set`.
  claim every count, row in @exceeding {
    row.size == 256 and every set: UnitSet {
      every other: UnitSet { row[set].has(other) == ((other | set).count_ones() > count) }
    }
  }
  // `packed[starts]` has the sets that are packed for those runs.
  claim @packed.size == 256 and every starts: UnitSet {
    every set: UnitSet { @packed[starts].has(set) == is_packed(set, starts) }
  }

const tables = Tables()

fn Tables.new() -> Tables {
  Tables {
    exceeding: List.filled_by(max_units + 1, count => {
      List.filled_by(256, set => UnitSets.matching(other => (other | u8(set)).count_ones() > count))
    }),
    packed: List.filled_by(256, starts => UnitSets.matching(set => is_packed(set, u8(starts)))),
  }
}

fn Tables.sets_exceeding(self, count: Int, set: UnitSet) -> UnitSets {
  claim every other: UnitSet { result.has(other) == ((other | set).count_ones() > count) }

  @exceeding[count][set]
}

fn Tables.packed_sets(self, run_starts: UnitSet) -> UnitSets {
  claim every set: UnitSet { result.has(set) == is_packed(set, run_starts) }

  @packed[run_starts]
}

// Units that the opcodes placed so far all treat alike are interchangeable. The search keeps them
// in runs, and lets the next opcode take only the first ones of each run, so it meets every layout
// exactly once. Such a set is packed, for runs that begin at the units in `run_starts`.
fn is_packed(set: UnitSet, run_starts: UnitSet) -> Bool { (set & ~(set <<% 1) & ~run_starts) == 0 }

const one_run: UnitSet = 1

fn split_runs(run_starts: UnitSet, units: UnitSet) -> UnitSet {
  run_starts | (units ^ (units <<% 1))
}

// The sets that are left for the clue's last opcode, when its others have these units.
fn Clue.allowed(self, others: UnitSet) -> UnitSets {
  claim every set: UnitSet {
    result.has(set) == (@least <= (set | others).count_ones() <= @most)
  }

  tables.sets_exceeding(@least - 1, others).difference(tables.sets_exceeding(@most, others))
}

pub fn Puzzle.new(opcode_count: Size, clues: [Clue]) -> Puzzle {
  claim every sets: List<UnitSet> {
    result.fits(sets)
      == (sets.size == opcode_count and not sets.has(0) and every clue in clues { clue.fits(sets) })
  }

  var puzzle = Puzzle {
    options: List.filled(opcode_count, UnitSets.matching(set => set != 0)),
    sizes: List.filled(opcode_count, 1),
    clues: [],
    clues_of: List.filled(opcode_count, List<Size>()),
  }

  for clue in clues { puzzle.add(clue) }
  puzzle
}

fn Puzzle.add(edit self, take clue: Clue) {
  claim every sets: List<UnitSet> { @fits(sets) == ((old self).fits(sets) and clue.fits(sets)) }

  if clue.group is [opcode] {
    @options[opcode] = @options[opcode].intersection(clue.allowed(0))
    @sizes[opcode] = max(@sizes[opcode], clue.least)
    return
  }

  for opcode in clue.group { @clues_of[opcode].push(@clues.size) }
  @clues.push(clue)
}

// Returns all the layouts that fit, or `limit` of them if there are more.
pub fn Puzzle.layouts(self, limit: Int) -> List<Layout> {
  // Unless it stops at the limit, it misses none.
  claim result.size >= limit or every sets: List<UnitSet> {
    if @fits(sets) { is_among(sets, result) }
  }

  var search = Search(self, limit)
  search.explore(one_run)
  search.found
}

// Whether a layout fits in which these opcodes have these units.
pub fn Puzzle.allows(self, pinned: [(Opcode, UnitSet)]) -> Bool {
  proved require every j in 0..pinned.size {
    every i in 0..j { pinned[i].0 != pinned[j].0 }
  }

  claim every sets: List<UnitSet> {
    if @fits(sets) and every (opcode, units) in pinned { sets.get(opcode) == units } { result }
  }

  var search = Search(self, 1), run_starts = one_run
  for done, (opcode, units) in pinned {
    invariant every at, set in search.placed {
      set == 0 or any i in 0..done { pinned[i].0 == at and pinned[i].1 == set }
    }

    if not search.options[opcode].has(units) or not search.place(opcode, units) { return false }
    run_starts = split_runs(run_starts, units)
  }

  search.explore(run_starts)
  not search.found.is_empty()
}

type Search {
  puzzle: read Puzzle,
  limit: Int,
  options: List<UnitSets>,
  placed: List<UnitSet>,  // 0 for an opcode that has no units yet
  weights: List<Size>,    // an opcode's clues, plus the dead ends that it took part in
  undo: List<(Opcode, UnitSets)> = [],
  found: List<Layout> = [],
}

fn Search.new(puzzle: Puzzle, limit: Int) -> Search {
  Search {
    puzzle,
    limit,
    options: puzzle.options,
    placed: List.filled(puzzle.options.size, u8(0)),
    weights: puzzle.clues_of.map(clues => clues.size),
  }
}

fn Search.explore(edit self, run_starts: UnitSet) {
  proved require are_runs_for(run_starts, @placed), @puzzle.leaves_open(@placed, @options)
  claim @puzzle == old @puzzle and @limit == old @limit
  claim @placed == old @placed and @options == old @options and @undo == old @undo
  claim (old @found).is_prefix_of(@found)

  // Unless it reaches the limit, it finds every layout that the placed opcodes can lead to.
  claim @found.size >= @limit or every sets: List<UnitSet> {
    if @puzzle.completes(@placed, sets) { is_among(sets, @found) }
  }

  opcode = @next_to_place() else {
    @found.push(Layout(@placed))
    return
  }

  var choices = @options[opcode].intersection(tables.packed_sets(run_starts))
  while @found.size < @limit and choices.pop() is some(units) {
    invariant @placed.size == old @placed.size and @placed.with_item_at(opcode, 0) == old @placed
    invariant @found.size >= @limit or every sets: List<UnitSet> {
      if @puzzle.completes(old @placed, sets) and is_packed(sets[opcode], run_starts) {
        choices.has(sets[opcode]) or is_among(sets, @found)
      }
    }

    undo_size = @undo.size
    if @place(opcode, units) { @explore(split_runs(run_starts, units)) }
    @rewind(undo_size)
  }

  @placed[opcode] = 0
  proof if @found.size < @limit {
    packed_is_enough(@puzzle, @found, old @placed, opcode, run_starts)
  }
}

fn Search.rewind(edit self, undo_size: Size) {
  proved require undo_size <= @undo.size
  claim @options == rewound(old @options, old @undo, undo_size)
  claim @undo == (old @undo)[..undo_size]

  while @undo.size > undo_size and @undo.pop() is some((opcode, before)) {
    @options[opcode] = before
  }
}

// Returns an unplaced opcode that has no choice left. If there's none, then of those with the
// fewest units, it returns the one with the fewest options for its weight.
//
// Small sets go first because they decide which larger ones are left. In the other order, the
// search can use up the room that small ones need, and not notice until it has tried every way to
// arrange dozens of large ones.
fn Search.next_to_place(self) -> Opcode? {
  claim if result is some(opcode) { @placed.get(opcode) == 0 } else { not @placed.has(0) }

  var best: Opcode? = none, best_size = 0, best_count = 0, best_weight = 0
  for opcode, units in @placed {
    if units != 0 { continue }
    count = @options[opcode].count()
    if count <= 1 { return opcode }
    (size, weight) = (@puzzle.sizes[opcode], @weights[opcode])
    is_tighter = weight * best_count > best_weight * count
    if best is none or size < best_size or (size == best_size and is_tighter) {
      (best, best_size, best_count, best_weight) = (opcode, size, count, weight)
    }
  }

  best
}

// Narrows the options of each opcode that is now the last unplaced one in a clue. Returns false if
// that leaves one with none.
fn Search.place(edit self, opcode: Opcode, units: UnitSet) -> Bool {
  proved require opcode < @placed.size,
    @puzzle.leaves_open(@placed.with_item_at(opcode, units), @options)
  claim @placed == (old @placed).with_item_at(opcode, units)
  claim (old @undo).is_prefix_of(@undo) and rewound(@options, @undo, old @undo.size) == old @options
  claim @puzzle.leaves_open(@placed, @options)
  claim result or every sets: List<UnitSet> { not @puzzle.completes(@placed, sets) }

  @placed[opcode] = units
  for position in @puzzle.clues_of[opcode] {
    clue = @puzzle.clues[position]
    var covered: UnitSet = 0, unplaced_count = 0, last = opcode
    for at, member in clue.group {
      invariant unplaced_count >= 0 and last < @placed.size
      invariant every sets: List<UnitSet> {
        if @puzzle.completes(@placed, sets) and unplaced_count <= 1 {
          units_of(sets, clue.group[..at])
            == if unplaced_count == 0 { covered } else { sets[last] | covered }
        }
      }

      covered |= @placed[member]
      if @placed[member] == 0 { (unplaced_count, last) = (unplaced_count + 1, member) }
    }

    if unplaced_count != 1 { continue }
    narrowed = @options[last].intersection(clue.allowed(covered))

    // Every layout meets this clue, so none is lost by narrowing to what it allows.
    prove every sets: List<UnitSet> {
      if @puzzle.completes(@placed, sets) { narrowed.has(sets[last]) }
    }

    if narrowed.is_empty() {
      for member in clue.group { @weights[member] += 1 }
      return false
    }

    if narrowed != @options[last] { @undo.push((last, replace(edit @options[last], narrowed))) }
  }

  true
}
