// The investigator's only instrument, and the record of each use of it.
import ./handbook { Instruction, Opcode, Operation }

pub port Stopwatch {
  // Runs the program on the sealed machine, and returns the total cycles.
  time(program: [Instruction]) -> Size
}

// The readings can't have come from any machine in the handbook.
pub data Unexplained {}

// A short body that was repeated, and the time that it took. Only `measure` can make one.
pub type Experiment {
  pub readonly body: List<Instruction>,
  pub readonly rounds: Size,
  pub readonly cycles: Size,
}

pub fn measure(body: [Instruction], rounds: Size) -> Experiment {
  claim result.body == body and result.rounds == rounds
  claim Stopwatch.time.calls.size == 1
  claim every Stopwatch.time(program) returned cycles {
    program.size == body.size * rounds and result.cycles == cycles
  }

  Experiment { body: copy body, rounds, cycles: Stopwatch.time(repeated(body, rounds)) }
}

pub fn Experiment.program(self) -> List<Instruction> { repeated(@body, @rounds) }

fn repeated(body: [Instruction], rounds: Size) -> List<Instruction> {
  claim result.size == body.size * rounds

  var program = List<Instruction>()
  for _ in 0..rounds { program.extend(body) }
  program
}

// It reads the register that it writes, so each copy waits for the one before.
pub fn dependent(opcode: Opcode) -> Instruction {
  :compute(Operation { opcode, target: 0, left: 0, right: 0 })
}

// It reads a register that nothing writes, so it only ever waits for a unit.
pub fn independent(opcode: Opcode) -> Instruction {
  :compute(Operation { opcode, target: 1, left: 2, right: 2 })
}
