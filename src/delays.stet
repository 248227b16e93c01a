// Measures an instruction's delay, with chains in which each copy needs the last one's result.
import ./experiments { Experiment, Stopwatch, Unexplained, dependent, is_repeated, measure }
import ./handbook { Delay, Opcode, is_chain }

pub const chain_lengths: [Size; 3] = [1, 10, 100]

pub type MeasuredDelay {
  pub readonly delay: Delay,
  pub readonly startup: Size,
  pub readonly chains: List<Experiment>,
}
  // No delay is stated without evidence, or against any of it.
  claim @chains.any(chain => chain.rounds > 0)
  claim every chain in @chains { chain.cycles == @startup + chain.rounds * @delay }

pub spec fn MeasuredDelay.is_for(self, opcode: Opcode, startup: Size) -> Bool {
  @startup == startup and every chain in @chains { chain.body == [dependent(opcode)] }
}

pub fn measure_delay(opcode: Opcode, startup: Size) -> MeasuredDelay {
  claim before Stopwatch.time(program) { is_chain(program, opcode) }

  // The chains that it keeps are those that it timed, at the lengths that the report gives.
  claim if succeeds {
    result.is_for(opcode, startup)
      and result.chains.map(chain => chain.rounds) == chain_lengths
      and Stopwatch.time.calls.size == result.chains.size
      and every at, call in Stopwatch.time.calls {
        is_repeated(call.args.program, result.chains[at].body, result.chains[at].rounds)
          and call.result == result.chains[at].cycles
      }
  }

  // No reading is rounded, averaged or left out.
  claim if succeeds {
    every Stopwatch.time(program) returned cycles {
      cycles == startup + program.size * result.delay
    }
  }

  // If a delay explains the readings, it's found. `Machine.run` claims that the true one does.
  claim every truth: Delay {
    if every Stopwatch.time(program) returned cycles { cycles == startup + program.size * truth } {
      succeeds and result.delay == truth
    }
  }

  [short, medium, long] = chain_lengths
  link = [dependent(opcode)]
  chains: List<Experiment> = [measure(link, short), measure(link, medium), measure(link, long)]
  delay = Delay.of((chains[0].cycles - startup) / short) else fail Unexplained {}
  if chains.any(chain => chain.cycles != startup + chain.rounds * delay) { fail Unexplained {} }
  MeasuredDelay { delay, startup, chains }
}
