// Says which instructions compete for a unit. Much of that is certain even if the layout isn't.
import ./handbook { Opcode, Width, max_units }
import ./layout { Layout }
import ./search { Puzzle, lined_up, out_of_line, overlap }
import ./unit_count { UnitCount }
import ./units { UnitSet }

// Two instructions have a unit in common in all the layouts that fit, in none, or in some.
pub type Rivalry = compete | apart | in_doubt

// `sample` is any layout that fits the puzzle. There may be too many to look at them all, so this
// searches for one that disagrees with the sample about each pair.
pub fn find_rivalries(puzzle: Puzzle, sample: Layout, width: Width) -> List<List<Rivalry>> {
  contenders = contenders_in(sample, width)
  var searches = Searches { puzzle }
  contenders.map(one => contenders.map(other => {
    if one.has_same_units(other) { Rivalry.compete } else { searches.rivalry(one, other) }
  }))
}

// An opcode, with its units in the sample and what the measurements show of those.
type Contender { opcode: Opcode, units: UnitSet, count: UnitCount, profile_id: ProfileId }

// Equal profiles get the same number, which is quicker to look up for every pair.
type ProfileId = Size

fn contenders_in(sample: Layout, width: Width) -> List<Contender> {
  var ids = Map<Profile, ProfileId>()
  List.filled_by(sample.units.size, opcode => {
    units = sample.units[opcode]
    count = UnitCount(units.count_ones(), width)
    profile_id = ids.get_or_insert(profile_of(units, count, sample), ids.size)
    Contender { opcode, units, count, profile_id }
  })
}

// Whether the two have the same units in every layout. Below the width, a mix has shown that.
fn Contender.has_same_units(self, other: Contender) -> Bool {
  @opcode == other.opcode or (@units == other.units and not @count.fills_width())
}

// All that mixes can show of an opcode's units. If two opcodes with one profile trade their units
// in a layout, each along with the opcodes that have the same units as it, the layout still fits.
type Profile =
  // It's in no mix, so nothing is known of which units it has.
  | fills_width
  // Any other unit would fill the width, so mixes only show which smaller sets lie inside it.
  | one_short(units_of_smaller_sets: UnitSet)
  // There's room to see how it overlaps with others, so each of its units matters.
  | has_room(own_units: UnitSet)

fn profile_of(units: UnitSet, count: UnitCount, sample: Layout) -> Profile {
  match count.room() {
    0 => :fills_width
    1 => :one_short(units_of_smaller_sets(units, sample))
    else => :has_room(units)
  }
}

// The units of the sample's sets that lie strictly inside this one.
fn units_of_smaller_sets(units: UnitSet, sample: Layout) -> UnitSet {
  var inside: UnitSet = 0
  for other in sample.units {
    if other != units and (other | units) == units { inside |= other }
  }

  inside
}

// One search answers for all the pairs that have the same two profiles.
type Searches { puzzle: read Puzzle, answers: Map<(ProfileId, ProfileId), Rivalry> = Map() }

fn Searches.rivalry(edit self, one: Contender, other: Contender) -> Rivalry {
  // Profiles don't say whether two have the same units. Such a pair always competes, so it mustn't
  // share an answer with a pair that only has the same profiles.
  proved require not one.has_same_units(other)

  profiles = (min(one.profile_id, other.profile_id), max(one.profile_id, other.profile_id))
  if @answers.get(profiles) is some(answer) { return answer }

  // If an opcode fills the width, the units that were seen suit it as well as more would.
  pair = Pair {
    one: one.opcode,
    other: other.opcode,
    one_count: one.count.seen,
    other_count: other.count.seen,
  }

  answer = pair.rivalry(@puzzle, (one.units & other.units) != 0)
  @answers[profiles] = answer
  answer
}

data Pair { one: Opcode, other: Opcode, one_count: Int, other_count: Int } where one != other

// The sets fit, and give the two their counts.
spec fn Pair.is_in(self, puzzle: Puzzle, sets: [UnitSet]) -> Bool {
  puzzle.fits(sets)
    and @one < sets.size
    and sets[@one].count_ones() == @one_count
    and @other < sets.size
    and sets[@other].count_ones() == @other_count
}

fn Pair.rivalry(self, puzzle: Puzzle, shares_in_sample: Bool) -> Rivalry {
  // No such layout contradicts what's stated.
  claim every sets: List<UnitSet> {
    if @is_in(puzzle, sets) {
      if (sets[@one] & sets[@other]) == 0 { result != :compete } else { result != :apart }
    }
  }

  if shares_in_sample {
    return if @can_share(puzzle, 0) { :in_doubt } else { :compete }
  }

  // Any overlap will do. Among crowded sets a small one may be impossible, which is slow to show.
  for common in reverse 1..min(@one_count, @other_count) + 1 {
    invariant every sets: List<UnitSet> {
      if @is_in(puzzle, sets) { (sets[@one] & sets[@other]).count_ones() < common }
    }

    if @can_share(puzzle, common) { return :in_doubt }
  }

  :apart
}

// Whether the two can have exactly this many units in common. Units can be renumbered, so it's
// enough to try one way of overlapping them.
fn Pair.can_share(self, puzzle: Puzzle, common: Int) -> Bool {
  claim every sets: List<UnitSet> {
    if @is_in(puzzle, sets) and (sets[@one] & sets[@other]).count_ones() == common { result }
  } by {
    tried = lined_up(puzzle, sets, @one, @other)
    lined_up_are_spans(tried[@one], tried[@other])
  }

  other_from = @one_count - common
  other_from + @other_count <= max_units
    and puzzle.allows([(@one, span(0, @one_count)), (@other, span(other_from, @other_count))])
}

fn span(first: Int, count: Int) -> UnitSet { u8(((1 << count) - 1) << first) }

proof fn lined_up_are_spans(one: UnitSet, other: UnitSet) {
  spec other_from = one.count_ones() - (one & other).count_ones()

  require out_of_line(one, other) == 0

  claim 0 <= other_from and other_from + other.count_ones() <= max_units
  claim one == span(0, one.count_ones()) and other == span(other_from, other.count_ones())
}
