// Counts the units that groups of instructions have between them, by timing mixes of independent
// instructions.
//
// No more instructions than the width start at once, so no program can count past it. Up to that
// cap, the counts taken here imply the count for every group, and so decide every program's time.
// Any doubt that they leave can't be settled by another experiment.
import ./experiments { Experiment, Unexplained, independent, measure }
import ./handbook { Delay, Instruction, Opcode, Width }
import ./search { units_of }
import ./unit_count { UnitCount }
import ./units { UnitSet }

const burst_rounds = 840  // Every rate from 1 to 8 divides it.
pub const mix_rounds = 100

pub data Finding {
  group: List<Opcode>,        // sorted
  largest_mix: List<Opcode>,  // as many of the group's instructions as can start together
  evidence: List<Experiment>,
}

// The units that the group has between them.
pub fn Finding.unit_count(self, width: Width) -> UnitCount {
  claim result.width == width and result.seen == min(@largest_mix.size, width)

  UnitCount(@largest_mix.size, width)
}

pub data Survey {
  width: Width,
  nops: Experiment,
  alone: List<Finding>,     // one for each opcode
  together: List<Finding>,  // for groups of two or more
}

pub fn Survey.findings(self) -> List<Finding> { @alone + @together }

pub fn Survey.unit_count(self, opcode: Opcode) -> UnitCount { @alone[opcode].unit_count(@width) }

// If each opcode had these units, every group would have the count that was measured.
pub spec fn Survey.agrees_with(self, sets: [UnitSet]) -> Bool {
  every finding in @alone + @together {
    min(units_of(sets, finding.group).count_ones(), @width) == finding.largest_mix.size
  }
}

type Bench {
  startup: Size,
  width: Width,
  delays: [Delay],
  findings: Map<List<Opcode>, Finding> = Map(),
}

pub fn take_survey(startup: Size, delays: [Delay]) -> Survey {
  nops = measure([:nop], burst_rounds)
  var bench = Bench { startup, width: burst_rate(nops, startup, 1), delays }
  for opcode in 0..delays.size { bench.count_alone(opcode) }

  // An instruction that fills the width by itself never waits for a unit, in any mix.
  limited = List
    .filled_by(delays.size, opcode => Opcode(opcode))
    .filter(opcode => not bench.count([opcode]).fills_width())

  var distinct = List<Opcode>()
  for opcode in limited.sorted_by(opcode => bench.count([opcode]).seen) {
    crossing = bench.count_pairs(opcode, distinct) else continue
    bench.count_groups(opcode, crossing)
    distinct.push(opcode)
  }

  var alone = bench.findings.values()
  together = alone.split_off(delays.size)
  Survey { width: bench.width, nops, alone, together }
}

// Returns how many of a burst's instructions started in each cycle.
fn burst_rate(burst: Experiment, startup: Size, delay: Delay) -> Width {
  starting_cycles = burst.cycles - startup - (delay - 1)
  if starting_cycles <= 0 or burst.rounds % starting_cycles != 0 { fail Unexplained {} }
  Width.of(burst.rounds / starting_cycles) else fail Unexplained {}
}

// The time that a mix takes if a whole round starts in every cycle.
pub fn unhindered_cycles(startup: Size, longest_delay: Delay) -> Int {
  startup + (mix_rounds - 1) + longest_delay
}

fn Bench.finding(self, group: [Opcode]) -> read Finding {
  @findings.get(group) else panic("a group is counted before it's used")
}

fn Bench.count(self, group: [Opcode]) -> UnitCount { @finding(group).unit_count(@width) }

fn Bench.count_alone(edit self, opcode: Opcode) {
  burst = measure([independent(opcode)], burst_rounds)
  largest_mix = List.filled(burst_rate(burst, @startup, @delays[opcode]), opcode)
  @findings[[opcode]] = Finding { group: [opcode], largest_mix, evidence: [burst] }
}

// Pairs the opcode with each of `others`, which have no more units than it does. Returns those that
// cross it: they were seen to have some units in common with it, and some not. Returns none on
// meeting one with exactly its units, whose findings then hold for both.
fn Bench.count_pairs(edit self, opcode: Opcode, others: [Opcode]) -> List<Opcode>? {
  var crossing = List<Opcode>()
  for other in reverse others {
    pair = @count_with([opcode], other)
    (mine, theirs, together) = (@count([opcode]), @count([other]), @count(pair))
    if together == theirs { return none }
    if together.fills_width() { continue }
    if mine.seen < together.seen < mine.seen + theirs.seen { crossing.push(other) }
  }

  crossing
}

// Pairs can't tell whether two instructions that cross this one do so on the same unit, so this
// counts it with each combination of them. The others add nothing new to a group: they lie inside
// this one, or apart from it, or fill the width together with it.
fn Bench.count_groups(edit self, opcode: Opcode, crossing: [Opcode]) {
  var waiting = Deque<List<Opcode>>()
  waiting.push_back([opcode])

  // For each set of units that was explored, its size and the opcodes that lie inside it.
  var explored = List<(UnitCount, Set<Opcode>)>()
  while waiting.pop_front() is some(group) {
    count = @count(group)
    if explored.any(((size, inside)) => size == count and group.all(member => inside.has(member))) {
      continue
    }

    var inside = Set.of(group)
    for other in crossing.filter(other => not group.has(other)) {
      wider = @count_with(group, other)
      if @count(wider) == count {
        inside.add(other)
      } else if not @count(wider).fills_width() {
        waiting.push_back(wider)
      }
    }

    explored.push((count, inside))
  }
}

// Counts the group with one more opcode, and returns that wider group. The group's largest mix
// occupies all of its units, so each copy of `other` that still fits in has found another.
fn Bench.count_with(edit self, group: [Opcode], other: Opcode) -> List<Opcode> {
  wider = (group + [other]).sorted()
  if @findings.has(wider) { return wider }

  var largest_mix = copy @finding(group).largest_mix, evidence = List<Experiment>()
  for _ in 0..min(@count([other]).seen, @count(group).room()) {
    (experiment, kept_pace) = @time_mix(copy largest_mix + [other])
    evidence.push(experiment)
    if not kept_pace { break }
    largest_mix.push(other)
  }

  @findings[wider] = Finding { group: wider, largest_mix, evidence }
  wider
}

// Nops fill each round to the width, so time that's lost is never made up. The slowest instruction
// goes last, so its delay can't hide a late finish.
fn Bench.time_mix(self, mix: [Opcode]) -> (Experiment, Bool) {
  ordered = mix.sorted_by(opcode => (@delays[opcode], opcode))
  body = List.filled(@width - mix.size, Instruction.nop) + ordered.map(independent)
  experiment = measure(body, mix_rounds)
  (experiment, experiment.cycles == unhindered_cycles(@startup, @delays[ordered[mix.size - 1]]))
}
