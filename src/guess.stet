// Finds a shortest program that tells a guess from the sealed machine, by the stopwatch alone.
//
// The empty program shows the start-up, and one instruction shows its delay. If those agree, two
// runs of any program keep in step until some instructions start together on just one machine.
// Those alone are then a program that's no longer, and with the slowest last, its times differ.
// So it's enough to try bare names and nops, and `find_difference` needs only a few of those.
import ./description { Description }
import ./experiments { Stopwatch }
import ./handbook { Instruction, Opcode }
import ./instruction_names { Names, unknown_name_reason }
import ./machine { Machine, Timing }
import ./notation { bare, is_bare }
import ./units { UnitSet }

// `machine` has the sealed machine's opcodes. They're tried in the order of their names, so that
// ties don't depend on how either description was laid out.
pub type Guess { pub readonly machine: Machine, by_name: List<Opcode> }

// An instruction that only the sealed machine has, and one that only the guess has.
pub data Mismatch { missing: Text?, unknown: Text? }

pub fn Mismatch.message(self) -> Text {
  [
    @missing.map(name => "the guess lacks the instruction `{name}`"),
    @unknown.map(name => unknown_name_reason(name)),
  ]
    .filter_map(part => part)
    .join(", and ")
}

pub fn Guess.new(described: Description, names: Names) -> Guess {
  // It's refused unless it has just these instructions, and each keeps what was written for it.
  claim succeeds
    == (names.set.all(name => described.names.has(name))
      and described.names.all(name => names.set.has(name)))
  claim if succeeds {
    result.machine.width == described.machine.width
      and result.machine.startup == described.machine.startup
      and result.machine.timings.size == names.set.size
      and every opcode, timing in result.machine.timings {
        any at, name in described.names {
          name == names.set.key_at(opcode) and timing == described.machine.timings[at]
        }
      }
  }

  var timings = List<Timing?>.filled(names.count(), none), unknown = List<Text>()
  for at, name in described.names {
    invariant unknown.is_empty()
      == every earlier in 0..at { names.set.has(described.names[earlier]) }
    invariant every opcode, slot in timings {
      if slot is some(timing) {
        any earlier in 0..at {
          described.names[earlier] == names.set.key_at(opcode)
            and timing == described.machine.timings[earlier]
        }
      } else {
        every earlier in 0..at { described.names[earlier] != names.set.key_at(opcode) }
      }
    }

    match names.opcode_of(name) {
      some(opcode) => timings[opcode] = described.machine.timings[at]
      none => unknown.push(name)
    }
  }

  opcodes = List.filled_by(names.count(), at => Opcode(at))
  missing = opcodes.filter(opcode => timings[opcode] is none).map(opcode => names.name_of(opcode))
  if not missing.is_empty() or not unknown.is_empty() {
    fail Mismatch { missing: missing.min(), unknown: unknown.min() }
  }

  Guess {
    machine: Machine {
      ..described.machine,
      timings: timings.map(timing => timing else panic("none is missing")),
    },
    by_name: opcodes.sorted_by(opcode => names.name_of(opcode)),
  }
}

pub data Difference { program: List<Instruction>, guessed: Int, measured: Size }

// Nops show the width. Each other program fills some of the guess's units, and then adds copies of
// one instruction, which shows how many more units that can use. Going from one such set of units
// to the next, that counts every group's units, up to the size that has been tried. And those
// counts decide what can start together.
pub fn Guess.find_difference(self) -> Difference? uses Stopwatch {
  // The program really takes the two times, and they differ.
  claim if result is some(found) {
    is_bare(found.program)
      and found.guessed == @machine.run(found.program)
      and found.guessed != found.measured
      and any Stopwatch.time(program) returned cycles {
        program == found.program and cycles == found.measured
      }
  }

  // No reading that's against the guess is passed over.
  claim if result is none {
    every Stopwatch.time(program) returned cycles { cycles == @machine.run(program) }
  }

  full_mixes = @full_mixes()
  for size in 0..=@machine.width + 1 {
    if @compare(List.filled(size, Instruction.nop)) is some(difference) { return difference }
    for full in full_mixes.filter(full => full.size < size) {
      for opcode in @by_name {
        mix = full + List.filled(size - full.size, opcode)
        slowest_last = mix.sorted_by(member => @machine.timings[member].delay)
        if @compare(slowest_last.map(bare)) is some(difference) { return difference }
      }
    }
  }

  none
}

// For each set of units that some group has between them in the guess, a mix that just fills it.
fn Guess.full_mixes(self) -> List<List<Opcode>> {
  var mixes = Map<UnitSet, List<Opcode>>()
  mixes[0] = []
  for opcode in @by_name {
    for units in mixes.keys() {
      wider = units | @machine.timings[opcode].units
      if mixes.has(wider) { continue }
      mixes[wider] = mixes[units] + List.filled((wider & ~units).count_ones(), opcode)
    }
  }

  mixes.values()
}

fn Guess.compare(self, take program: List<Instruction>) -> Difference? {
  (guessed, measured) = (@machine.run(program), Stopwatch.time(program))
  if guessed == measured { none } else { Difference { program, guessed, measured } }
}
