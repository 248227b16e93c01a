// Finds a shortest program that tells a guess from the sealed machine, by the stopwatch alone.
//
// The empty program shows the start-up, and one instruction shows its delay. If those agree, two
// runs of any program keep in step until some instructions start together on just one machine.
// Those alone are then a program that's no longer, and with the slowest last, its times differ.
// So it's enough to try bare names and nops, and `find_difference` needs only a few of those.
import ./description { Description }
import ./experiments { Stopwatch }
import ./handbook { Instruction, Opcode }
import ./machine { Machine }
import ./notation { bare, is_bare }
import ./units { UnitSet }

// `machine` has the sealed machine's opcodes. They're tried in the order of their names, so that
// ties don't depend on how either description was laid out.
pub type Guess { pub readonly machine: Machine, by_name: List<Opcode> }

// An instruction that only the sealed machine has, and one that only the guess has.
pub data Mismatch { missing: Text?, unknown: Text? }

pub fn Mismatch.message(self) -> Text {
  [
    @missing.map(name => "the guess lacks the instruction `{name}`"),
    @unknown.map(name => "the machine has no instruction `{name}`"),
  ]
    .filter_map(part => part)
    .join(", and ")
}

pub fn Guess.new(described: Description, names: [Text]) -> Guess {
  // It's refused unless it has just these instructions, and each keeps what was written for it.
  claim succeeds
    == (names.all(name => described.names.has(name))
      and described.names.all(name => names.has(name)))
  claim if succeeds {
    result.machine.width == described.machine.width
      and result.machine.startup == described.machine.startup
      and result.machine.timings.size == names.size
      and every opcode, timing in result.machine.timings {
        any at, name in described.names {
          name == names[opcode] and timing == described.machine.timings[at]
        }
      }
  }

  timings = Map.of_pairs(List.filled_by(described.names.size, at => {
    (described.names[at], described.machine.timings[at])
  }))

  known = Set.of(names)
  missing = names.filter(name => not timings.has(name)).min()
  unknown = described.names.filter(name => not known.has(name)).min()
  if missing is not none or unknown is not none { fail Mismatch { missing, unknown } }

  Guess {
    machine: Machine { ..described.machine, timings: names.map(name => timings[name]) },
    by_name: List.filled_by(names.size, at => Opcode(at)).sorted_by(opcode => names[opcode]),
  }
}

pub data Difference { program: List<Instruction>, guessed: Int, measured: Size }

// Nops show the width. Each other program fills some of the guess's units, and then adds copies of
// one instruction, which shows how many more units that can use. Going from one such set of units
// to the next, that counts every group's units, up to the size that has been tried. And those
// counts decide what can start together.
pub fn Guess.find_difference(self) -> Difference? uses Stopwatch {
  // The program really takes the two times, and they differ.
  claim if result is some(found) {
    is_bare(found.program)
      and found.guessed == @machine.run(found.program)
      and found.guessed != found.measured
      and any Stopwatch.time(program) returned cycles {
        program == found.program and cycles == found.measured
      }
  }

  // No reading that's against the guess is passed over.
  claim if result is none {
    every Stopwatch.time(program) returned cycles { cycles == @machine.run(program) }
  }

  full_mixes = @full_mixes()
  for size in 0..=@machine.width + 1 {
    if @compare(List.filled(size, Instruction.nop)) is some(difference) { return difference }
    for full in full_mixes.filter(full => full.size < size) {
      for opcode in @by_name {
        mix = full + List.filled(size - full.size, opcode)
        slowest_last = mix.sorted_by(member => @machine.timings[member].delay)
        if @compare(slowest_last.map(bare)) is some(difference) { return difference }
      }
    }
  }

  none
}

// For each set of units that some group has between them in the guess, a mix that just fills it.
fn Guess.full_mixes(self) -> List<List<Opcode>> {
  var mixes = Map<UnitSet, List<Opcode>>()
  mixes[0] = []
  for opcode in @by_name {
    for units in mixes.keys() {
      wider = units | @machine.timings[opcode].units
      if mixes.has(wider) { continue }
      mixes[wider] = mixes[units] + List.filled((wider & ~units).count_ones(), opcode)
    }
  }

  mixes.values()
}

fn Guess.compare(self, take program: List<Instruction>) -> Difference? {
  (guessed, measured) = (@machine.run(program), Stopwatch.time(program))
  if guessed == measured { none } else { Difference { program, guessed, measured } }
}
