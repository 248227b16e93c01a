// The emulator. It keeps time only, since no instruction's timing depends on the values it reads.
import ./experiments { Stopwatch }
import ./handbook { Delay, Instruction, Startup, Width, register_count }
import ./units { UnitSet, just_the_empty_set }

pub data Timing { delay: Delay, units: UnitSet } where units != 0

// `timings` has an entry for each opcode.
pub data Machine { width: Width, startup: Startup, timings: List<Timing> }

// Returns the total cycles that the program takes.
//
// Instructions start together if there is any way to give each a unit of its own. So the emulator
// never commits to a unit, and `busy` holds every set that this cycle's instructions could occupy.
pub fn Machine.run(self, program: [Instruction]) -> Int {
  var ready_at = [0; register_count]
  var cycle = 0, started = 0, busy = just_the_empty_set, finished_at = 0
  for instruction in program {
    if started == @width { (cycle, started, busy) = (cycle + 1, 0, just_the_empty_set) }

    match instruction {
      :nop => finished_at = max(finished_at, cycle + 1)
      :compute(operation) => {
        timing = @timings[operation.opcode]
        inputs_at = max(ready_at[operation.left], ready_at[operation.right])
        busy = busy.plus_one_of(timing.units)
        if inputs_at > cycle or busy.is_empty() {
          (cycle, started) = (max(cycle + 1, inputs_at), 0)
          busy = just_the_empty_set.plus_one_of(timing.units)
        }

        ready_at[operation.target] = cycle + timing.delay
        finished_at = max(finished_at, cycle + timing.delay)
      }
    }

    started += 1
  }

  @startup + finished_at
}

pub Machine is Stopwatch {
  fn time(self, program: [Instruction]) -> Size { @run(program) }
}
