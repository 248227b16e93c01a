// Tries a finished model on random programs that it has never seen.
import random
import ./experiments { Stopwatch }
import ./handbook { Instruction, Opcode, Operation, Register, register_count }
import ./machine { Machine }

const program_count = 1000

// `predicted` has a time from each candidate, so that none of them is favored.
pub data Trial { program_size: Size, predicted: List<Int>, measured: Size }
  where not predicted.is_empty()

// How many cycles the worst prediction is off by.
pub fn Trial.error(self) -> Int {
  claim (result == 0) == every cycles in @predicted { cycles == @measured }
  claim every cycles in @predicted { @measured - result <= cycles <= @measured + result }
  claim @predicted.has(@measured - result) or @predicted.has(@measured + result)

  var worst = 0
  for cycles in @predicted {
    invariant worst == 0 or @predicted.has(@measured - worst) or @predicted.has(@measured + worst)

    worst = max(worst, (cycles - @measured).abs())
  }

  worst
}

// The trial has the stopwatch's own reading, and each candidate's time for the same program.
spec fn Trial.records(self, call: CallOf<Stopwatch.time>, candidates: [Machine]) -> Bool {
  call.result == @measured
    and @program_size == call.args.program.size
    and @predicted.size == candidates.size
    and every at, candidate in candidates { @predicted[at] == candidate.run(call.args.program) }
}

// The same seed gives the same programs, whatever the candidates predict.
pub fn run_trials(candidates: [Machine], seed: u64) -> List<Trial> uses Stopwatch {
  require not candidates.is_empty()

  // Each program that's timed makes one trial, so a miss can't be dropped or tried again.
  claim result.size == 1000 and Stopwatch.time.calls.size == result.size
  claim every at, call in Stopwatch.time.calls { result[at].records(call, candidates) }

  var rng = random.stream(seed, 1)  // Stream 0 invents the machine.
  opcodes = List.filled_by(candidates[0].timings.size, opcode => Opcode(opcode))
  List.filled_by(program_count, _ => {
    program = fresh_program(edit rng, opcodes)
    predicted = candidates.map(candidate => candidate.run(program))
    Trial { program_size: program.size, predicted, measured: Stopwatch.time(program) }
  })
}

// Some programs mostly wait for results and others for units, so both halves of a model are tried.
fn fresh_program(edit rng: random.Rng, opcodes: [Opcode]) -> List<Instruction> {
  chosen = rng.sample(opcodes, rng.between(2, 8))
  dependence = rng.float().powi(3)
  List.filled_by(rng.between(20, 200), _ => {
    if rng.chance(0.05) { return Instruction.nop }
    opcode = chosen[rng.below(chosen.size)]
    (left, right) = (source(edit rng, dependence), source(edit rng, dependence))
    Instruction.compute(Operation { opcode, target: written_register(edit rng), left, right })
  })
}

// Register 0 is never written, so reading it costs nothing.
fn source(edit rng: random.Rng, dependence: F64) -> Register {
  if rng.chance(dependence) { written_register(edit rng) } else { 0 }
}

fn written_register(edit rng: random.Rng) -> Register { u8(rng.between(1, register_count - 1)) }
