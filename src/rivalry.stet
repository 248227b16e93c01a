// Says which instructions compete for a unit. Much of that is certain even if the layout isn't.
import ./handbook { Opcode, Width, max_units }
import ./layout { Layout }
import ./search { Puzzle }
import ./units { UnitSet }

// Two instructions have a unit in common in all the layouts that fit, in none, or in some.
pub type Rivalry = compete | apart | in_doubt

// `sample` is any layout that fits the puzzle. There may be too many to look at them all, so this
// searches for one that disagrees with the sample about each pair.
pub fn find_rivalries(puzzle: Puzzle, sample: Layout, width: Width) -> List<List<Rivalry>> {
  // An opcode that fills the width is in no mix, so any `width` units suit it as well as more
  // would.
  counts = sample.units.map(units => min(units.count_ones(), width))

  // Such opcodes are interchangeable, and so are others that have the same units.
  kinds = sample.units.map(units => if units.count_ones() >= width { u8(0) } else { units })

  var known = Map<(UnitSet, UnitSet), Rivalry>()
  List.filled_by(kinds.size, one => List.filled_by(kinds.size, other => {
    if one == other { return Rivalry.compete }
    key = (min(kinds[one], kinds[other]), max(kinds[one], kinds[other]))
    if known.get(key) is some(rivalry) { return rivalry }

    pair = Pair { one, other, one_count: counts[one], other_count: counts[other] }
    rivalry = pair.rivalry(puzzle, (sample.units[one] & sample.units[other]) != 0)
    known[key] = rivalry
    rivalry
  }))
}

data Pair { one: Opcode, other: Opcode, one_count: Int, other_count: Int } where one != other

fn Pair.rivalry(self, puzzle: Puzzle, shares_in_sample: Bool) -> Rivalry {
  if shares_in_sample {
    return if @can_share(puzzle, 0) { :in_doubt } else { :compete }
  }

  for common in 1..=min(@one_count, @other_count) {
    if @can_share(puzzle, common) { return :in_doubt }
  }

  :apart
}

// Whether the two can have exactly this many units in common. Units can be renumbered, so it's
// enough to try one way of overlapping them.
fn Pair.can_share(self, puzzle: Puzzle, common: Int) -> Bool {
  other_from = @one_count - common
  other_from + @other_count <= max_units
    and puzzle.allows([(@one, span(0, @one_count)), (@other, span(other_from, @other_count))])
}

fn span(first: Int, count: Int) -> UnitSet { u8(((1 << count) - 1) << first) }
