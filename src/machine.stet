// The emulator. It keeps time only, since no instruction's timing depends on the values it reads.
import ./experiments { Stopwatch }
import ./handbook { Delay, Instruction, Startup, Width, is_chain, register_count }
import ./units { UnitSet, just_the_empty_set }

pub data Timing { delay: Delay, units: UnitSet } where units != 0

// `timings` has an entry for each opcode.
pub data Machine { width: Width, startup: Startup, timings: List<Timing> }

// Returns the total cycles that the program takes.
//
// Instructions start together if there is any way to give each a unit of its own. So the emulator
// never commits to a unit, and `busy` holds every set that this cycle's instructions could occupy.
pub fn Machine.run(self, program: [Instruction]) -> Int {
  // A chain takes one delay for each link, whatever the width and the units are.
  claim every opcode, timing in @timings {
    if is_chain(program, opcode) { result == @startup + program.size * timing.delay }
  }

  var ready_at = [0; register_count]
  var cycle = 0, started = 0, busy = just_the_empty_set, finished_at = 0
  for at, instruction in program {
    invariant every opcode, linked in @timings {
      if is_chain(program, opcode) {
        finished_at == at * linked.delay
          and (at == 0
            or (program[at - 1] is :compute(last)
              and cycle < finished_at
              and ready_at[last.target] == finished_at))
      }
    }

    invariant every ready in ready_at { ready <= finished_at }
    invariant if at == 0 { cycle == 0 and started == 0 and busy == just_the_empty_set }

    if started == @width { (cycle, started, busy) = (cycle + 1, 0, just_the_empty_set) }

    match instruction {
      :nop => finished_at = max(finished_at, cycle + 1)
      :compute(operation) => {
        timing = @timings[operation.opcode]
        inputs_at = max(ready_at[operation.left], ready_at[operation.right])
        busy = busy.plus_one_of(timing.units)
        if inputs_at > cycle or busy.is_empty() {
          (cycle, started) = (max(cycle + 1, inputs_at), 0)
          busy = just_the_empty_set.plus_one_of(timing.units)
        }

        ready_at[operation.target] = cycle + timing.delay
        finished_at = max(finished_at, cycle + timing.delay)
      }
    }

    started += 1
  }

  @startup + finished_at
}

pub Machine is Stopwatch {
  fn time(self, program: [Instruction]) -> Size {
    claim result == @run(program)

    @run(program)
  }
}
