// Says which instructions compete for a unit. Much of that is certain even if the layout isn't.
import ./handbook { Opcode, Width, max_units }
import ./layout { Layout }
import ./search { Puzzle, lined_up, out_of_line, overlap }
import ./unit_count { UnitCount }
import ./units { UnitSet }

// Two instructions have a unit in common in all the layouts that fit, in none, or in some.
pub type Rivalry = compete | apart | in_doubt

// `sample` is any layout that fits the puzzle. There may be too many to look at them all, so this
// searches for one that disagrees with the sample about each pair.
pub fn find_rivalries(puzzle: Puzzle, sample: Layout, width: Width) -> List<List<Rivalry>> {
  // An opcode that fills the width is in no mix, so any `width` units suit it as well as more
  // would.
  counts = sample.units.map(units => UnitCount(units.count_ones(), width))

  // One search answers for all the pairs of the same two kinds.
  kinds = sample.units.map(units => kind_of(units, sample, width))

  var known = Map<(Kind, Kind), Rivalry>()
  List.filled_by(kinds.size, one => List.filled_by(kinds.size, other => {
    // Below the width, a mix has shown that two have just the same units.
    are_twins = not counts[one].fills_width() and sample.units[one] == sample.units[other]
    if one == other or are_twins { return Rivalry.compete }

    key = (min(kinds[one], kinds[other]), max(kinds[one], kinds[other]))
    if known.get(key) is some(rivalry) { return rivalry }

    pair = Pair { one, other, one_count: counts[one].seen, other_count: counts[other].seen }
    rivalry = pair.rivalry(puzzle, (sample.units[one] & sample.units[other]) != 0)
    known[key] = rivalry
    rivalry
  }))
}

// What mixes can show of an opcode: its number of units, and which of them make a difference.
// If two opcodes of one kind trade their units in a layout, each with its twins, it still fits.
type Kind = (Int, UnitSet)

fn kind_of(units: UnitSet, sample: Layout, width: Width) -> Kind {
  count = UnitCount(units.count_ones(), width)
  if count.fills_width() { return (count.seen, 0) }
  if count.room() > 1 { return (count.seen, units) }

  // Any other unit would fill the width, so mixes only show which smaller sets lie inside this one.
  var inside: UnitSet = 0
  for other in sample.units {
    if other != units and (other | units) == units { inside |= other }
  }

  (count.seen, inside)
}

data Pair { one: Opcode, other: Opcode, one_count: Int, other_count: Int } where one != other

// The sets fit, and give the two their counts.
spec fn Pair.is_in(self, puzzle: Puzzle, sets: [UnitSet]) -> Bool {
  puzzle.fits(sets)
    and @one < sets.size
    and sets[@one].count_ones() == @one_count
    and @other < sets.size
    and sets[@other].count_ones() == @other_count
}

fn Pair.rivalry(self, puzzle: Puzzle, shares_in_sample: Bool) -> Rivalry {
  // No such layout contradicts what's stated.
  claim every sets: List<UnitSet> {
    if @is_in(puzzle, sets) {
      if (sets[@one] & sets[@other]) == 0 { result != :compete } else { result != :apart }
    }
  }

  if shares_in_sample {
    return if @can_share(puzzle, 0) { :in_doubt } else { :compete }
  }

  // Any overlap will do. Among crowded sets a small one may be impossible, which is slow to show.
  for common in reverse 1..min(@one_count, @other_count) + 1 {
    invariant every sets: List<UnitSet> {
      if @is_in(puzzle, sets) { (sets[@one] & sets[@other]).count_ones() < common }
    }

    if @can_share(puzzle, common) { return :in_doubt }
  }

  :apart
}

// Whether the two can have exactly this many units in common. Units can be renumbered, so it's
// enough to try one way of overlapping them.
fn Pair.can_share(self, puzzle: Puzzle, common: Int) -> Bool {
  claim every sets: List<UnitSet> {
    if @is_in(puzzle, sets) and (sets[@one] & sets[@other]).count_ones() == common { result }
  } by {
    tried = lined_up(puzzle, sets, @one, @other)
    lined_up_are_spans(tried[@one], tried[@other])
  }

  other_from = @one_count - common
  other_from + @other_count <= max_units
    and puzzle.allows([(@one, span(0, @one_count)), (@other, span(other_from, @other_count))])
}

fn span(first: Int, count: Int) -> UnitSet { u8(((1 << count) - 1) << first) }

proof fn lined_up_are_spans(one: UnitSet, other: UnitSet) {
  spec other_from = one.count_ones() - (one & other).count_ones()

  require out_of_line(one, other) == 0

  claim 0 <= other_from and other_from + other.count_ones() <= max_units
  claim one == span(0, one.count_ones()) and other == span(other_from, other.count_ones())
}
