// The investigator's only instrument, and the record of each use of it.
import ./handbook { Instruction, Opcode, Operation }

pub port Stopwatch {
  // Runs the program on the sealed machine, and returns the total cycles.
  time(program: [Instruction]) -> Size
}

// The readings can't have come from any machine in the handbook.
pub data Unexplained {}

// A short body that was repeated, and the time that it took. Only `measure` can make one.
pub type Experiment {
  pub readonly body: List<Instruction>,
  pub readonly rounds: Size,
  pub readonly cycles: Size,
}

// The program is this many copies of the body, and nothing else.
pub spec fn is_repeated(program: [Instruction], body: [Instruction], rounds: Int) -> Bool {
  program.size == body.size * rounds
    and every at, instruction in program { body.size > 0 and instruction == body[at % body.size] }
}

pub fn measure(body: [Instruction], rounds: Size) -> Experiment {
  claim result.body == body and result.rounds == rounds
  claim Stopwatch.time.calls.size == 1
  claim every Stopwatch.time(program) returned cycles {
    is_repeated(program, body, rounds) and result.cycles == cycles
  }

  Experiment { body: copy body, rounds, cycles: Stopwatch.time(repeated(body, rounds)) }
}

pub fn Experiment.program(self) -> List<Instruction> {
  claim is_repeated(result, @body, @rounds)

  repeated(@body, @rounds)
}

fn repeated(body: [Instruction], rounds: Size) -> List<Instruction> {
  claim is_repeated(result, body, rounds)

  var program = List<Instruction>()
  for round in 0..rounds {
    invariant is_repeated(program, body, round)

    program.extend(body)
  }

  program
}

// It reads the register that it writes, so each copy waits for the one before.
pub fn dependent(opcode: Opcode) -> Instruction {
  :compute(Operation { opcode, target: 0, left: 0, right: 0 })
}

// It reads a register that nothing writes, so it only ever waits for a unit.
pub fn independent(opcode: Opcode) -> Instruction {
  :compute(Operation { opcode, target: 1, left: 2, right: 2 })
}
