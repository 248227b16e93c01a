// Machines for the tests, and helpers that several files share.
import random
import ./experiments { Stopwatch }
import ./handbook { Width, max_units, max_width }
import ./investigator { Model, investigate }
import ./machine { Machine, Timing }
import ./units { UnitSet }

pub fn model_of(machine: Machine) -> Model {
  with Stopwatch = machine { investigate(machine.timings.size) }
}

// The units of each opcode.
pub fn unit_sets(machine: Machine) -> List<UnitSet> { machine.timings.map(timing => timing.units) }

// "op0", "op1" and so on, one for each opcode.
pub fn numbered_names(machine: Machine) -> List<Text> {
  List.filled_by(machine.timings.size, opcode => "op{opcode}")
}

pub fn machine_with(width: Width, sets: [UnitSet]) -> Machine {
  Machine { width, startup: 4, timings: sets.map(units => Timing { delay: 2, units }) }
}

// Any machine of the family, though most instructions get few enough units to compete for them.
pub fn random_machine(seed: Int, opcode_count: Size) -> Machine {
  var rng = random.new(seed)
  all_units = List.filled_by(rng.between(2, max_units), unit => u8(1) << unit)
  most = rng.between(2, all_units.size)
  timings = List.filled_by(opcode_count, _ => {
    count = rng.between(1, most)
    Timing { delay: rng.between(1, 300), units: u8(rng.sample(all_units, count).sum()) }
  })

  Machine { width: rng.between(1, max_width), startup: rng.below(50), timings }
}

// Every layout of a few opcodes, built a unit at a time with no help from the search. A unit's kind
// is the set of opcodes that it runs, and taking kinds in order gives each layout once.
pub fn every_layout(opcode_count: Size) -> List<List<UnitSet>> {
  var all = List<List<UnitSet>>()
  add_layouts(edit all, List.filled(opcode_count, u8(0)), 0, 0)
  all
}

fn add_layouts(edit all: List<List<UnitSet>>, sets: [UnitSet], unit: Int, least_kind: Int) {
  if unit == max_units {
    if not sets.has(0) { all.push(sets) }
    return
  }

  for kind in least_kind..1 << sets.size {
    more = List.filled_by(sets.size, opcode => sets[opcode] | u8(((kind >> opcode) & 1) << unit))
    add_layouts(edit all, more, unit + 1, kind)
  }
}
