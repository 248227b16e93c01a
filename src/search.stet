// Finds the layouts that fit a list of clues, by an exhaustive backtracking search.
import ./handbook { Opcode, max_units }
import ./layout { Layout }
import ./units { UnitSet, UnitSets }

// These different opcodes have from `least` to `most` units between them.
pub data Clue { group: List<Opcode>, least: Int, most: Int } where 1 <= least <= most <= max_units

pub type Puzzle {
  options: List<UnitSets>,     // for each opcode, the sets that the clues about it alone allow
  clues: List<Clue>,           // those about several opcodes
  clues_of: List<List<Size>>,  // for each opcode, the positions of those that name it
}

// `exceeding[n][set]` has the sets that make more than n units together with `set`.
const exceeding: List<List<UnitSets>> = List.filled_by(max_units + 1, count => {
  List.filled_by(256, set => UnitSets.matching(other => (other | u8(set)).count_ones() > count))
})

// Units that the opcodes placed so far all treat alike are interchangeable. The search keeps them
// in runs, and lets the next opcode take only the first ones of each run, so it meets every layout
// exactly once. `packed[starts]` has those sets, for runs that begin at the units in `starts`.
const packed: List<UnitSets> = List.filled_by(256, starts => {
  UnitSets.matching(set => (set & ~(set <<% 1) & ~u8(starts)) == 0)
})

const one_run: UnitSet = 1

fn split_runs(run_starts: UnitSet, units: UnitSet) -> UnitSet {
  run_starts | (units ^ (units <<% 1))
}

// The sets that are left for the clue's last opcode, when its others have these units.
fn Clue.allowed(self, others: UnitSet) -> UnitSets {
  exceeding[@least - 1][others].difference(exceeding[@most][others])
}

pub fn Puzzle.new(opcode_count: Size, clues: [Clue]) -> Puzzle {
  var puzzle = Puzzle {
    options: List.filled(opcode_count, UnitSets.matching(set => set != 0)),
    clues: [],
    clues_of: List.filled(opcode_count, List<Size>()),
  }

  for clue in clues { puzzle.add(clue) }
  puzzle
}

fn Puzzle.add(edit self, take clue: Clue) {
  if clue.group is [opcode] {
    @options[opcode] = @options[opcode].intersection(clue.allowed(0))
    return
  }

  for opcode in clue.group { @clues_of[opcode].push(@clues.size) }
  @clues.push(clue)
}

// Returns all the layouts that fit, or `limit` of them if there are more.
pub fn Puzzle.layouts(self, limit: Int) -> List<Layout> {
  var search = Search(self, limit)
  search.explore(one_run)
  search.found
}

// Whether a layout fits in which these opcodes have these units.
pub fn Puzzle.allows(self, pinned: [(Opcode, UnitSet)]) -> Bool {
  var search = Search(self, 1), run_starts = one_run
  for (opcode, units) in pinned {
    if not search.options[opcode].has(units) or not search.place(opcode, units) { return false }
    run_starts = split_runs(run_starts, units)
  }

  search.explore(run_starts)
  not search.found.is_empty()
}

type Search {
  puzzle: read Puzzle,
  limit: Int,
  options: List<UnitSets>,
  placed: List<UnitSet>,  // 0 for an opcode that has no units yet
  weights: List<Int>,     // an opcode's clues, plus the dead ends that it took part in
  undo: List<(Opcode, UnitSets)> = [],
  found: List<Layout> = [],
}

fn Search.new(puzzle: Puzzle, limit: Int) -> Search {
  Search {
    puzzle,
    limit,
    options: puzzle.options,
    placed: List.filled(puzzle.options.size, u8(0)),
    weights: puzzle.clues_of.map(clues => Int(clues.size)),
  }
}

fn Search.explore(edit self, run_starts: UnitSet) {
  opcode = @most_constrained() else {
    @found.push(Layout(@placed))
    return
  }

  var choices = @options[opcode].intersection(packed[run_starts])
  while @found.size < @limit and choices.pop() is some(units) {
    undo_size = @undo.size
    if @place(opcode, units) { @explore(split_runs(run_starts, units)) }
    while @undo.size > undo_size and @undo.pop() is some((other, before)) {
      @options[other] = before
    }
  }

  @placed[opcode] = 0
}

// Returns the unplaced opcode with the fewest options for its weight.
fn Search.most_constrained(self) -> Opcode? {
  var best: Opcode? = none, best_count = 1, best_weight = -1
  for opcode, units in @placed {
    if units != 0 { continue }
    count = @options[opcode].count()
    if count <= 1 { return opcode }
    if @weights[opcode] * best_count > best_weight * count {
      (best, best_count, best_weight) = (opcode, count, @weights[opcode])
    }
  }

  best
}

// Narrows the options of each opcode that is now the last unplaced one in a clue. Returns false if
// that leaves one with none.
fn Search.place(edit self, opcode: Opcode, units: UnitSet) -> Bool {
  @placed[opcode] = units
  for position in @puzzle.clues_of[opcode] {
    clue = @puzzle.clues[position]
    var covered: UnitSet = 0, unplaced_count = 0, last = opcode
    for member in clue.group {
      covered |= @placed[member]
      if @placed[member] == 0 { (unplaced_count, last) = (unplaced_count + 1, member) }
    }

    if unplaced_count != 1 { continue }
    narrowed = @options[last].intersection(clue.allowed(covered))
    if narrowed.is_empty() {
      for member in clue.group { @weights[member] += 1 }
      return false
    }

    if narrowed != @options[last] { @undo.push((last, replace(edit @options[last], narrowed))) }
  }

  true
}
