// Sets of execution units, and sets of those sets. There are only 256 sets of eight units, so the
// emulator and the search can work on all of them at once, in four words.
import ./handbook { max_units }

// Bit n stands for unit n.
pub type UnitSet = u8

pub fn has_unit(units: UnitSet, unit: Int) -> Bool {
  require 0 <= unit < max_units

  ((units >> unit) & 1) == 1
}

// Bit n stands for the UnitSet whose value is n.
pub type UnitSets { words: [u64; 4] }

pub const no_sets = UnitSets { words: [0; 4] }
pub const just_the_empty_set = UnitSets { words: [1, 0, 0, 0] }

// For each of units 0 to 5, the bits of a word whose sets lack it. Units 6 and 7 choose the word.
const lacking: [u64; 6] = [
  0x5555_5555_5555_5555, 0x3333_3333_3333_3333, 0x0f0f_0f0f_0f0f_0f0f,
  0x00ff_00ff_00ff_00ff, 0x0000_ffff_0000_ffff, 0x0000_0000_ffff_ffff,
]

pub fn UnitSets.matching(is_wanted: fn(UnitSet) -> Bool) -> UnitSets {
  claim every set: UnitSet { result.has(set) == is_wanted(set) }

  var words = [u64(0); 4]
  for set in 0..256 {
    invariant every other: UnitSet {
      UnitSets { words }.has(other) == (other < set and is_wanted(other))
    }

    if is_wanted(u8(set)) { words[set / 64] |= u64(1) << (set % 64) }
  }

  UnitSets { words }
}

pub fn UnitSets.has(self, set: UnitSet) -> Bool { ((@words[set / 64] >> (set % 64)) & 1) == 1 }

pub fn UnitSets.is_empty(self) -> Bool {
  claim if result {
    every set: UnitSet { not @has(set) }
  }

  self == no_sets
}

pub fn UnitSets.count(self) -> Int { @words.sum(word => word.count_ones()) }

pub fn UnitSets.intersection(self, other: UnitSets) -> UnitSets {
  claim every set: UnitSet { result.has(set) == (@has(set) and other.has(set)) }

  var words = @words
  for at in 0..4 { words[at] &= other.words[at] }
  UnitSets { words }
}

pub fn UnitSets.difference(self, other: UnitSets) -> UnitSets {
  claim every set: UnitSet { result.has(set) == (@has(set) and not other.has(set)) }

  var words = @words
  for at in 0..4 { words[at] &= ~other.words[at] }
  UnitSets { words }
}

// Removes and returns the set with the lowest value.
pub fn UnitSets.pop(edit self) -> UnitSet? {
  claim if result is some(set) { (old self).has(set) } else { (old self).is_empty() }
  claim every set: UnitSet { @has(set) == ((old self).has(set) and result != set) }

  at = try @words.find_where(word => word != 0)
  bit = @words[at].trailing_zeros()
  @words[at] &= @words[at] - 1
  u8(at * 64 + bit)
}

// Returns every set that is one of these plus one more unit, taken from `choices`.
pub fn UnitSets.plus_one_of(self, choices: UnitSet) -> UnitSets {
  claim if self == just_the_empty_set and choices != 0 { not result.is_empty() }

  // Adding unit n to a set that lacks it adds 2^n to its value, which shifts its bit that far.
  var words = [u64(0); 4]
  for unit in 0..6 {
    movable = if has_unit(choices, unit) { lacking[unit] } else { 0 }
    for at in 0..4 { words[at] |= (@words[at] & movable) <<% (1 << unit) }
  }

  if has_unit(choices, 6) {
    words[1] |= @words[0]
    words[3] |= @words[2]
  }

  if has_unit(choices, 7) {
    words[2] |= @words[0]
    words[3] |= @words[1]
  }

  UnitSets { words }
}
