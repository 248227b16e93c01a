// Measures an instruction's delay, with chains in which each copy needs the last one's result.
import ./experiments { Experiment, Stopwatch, Unexplained, dependent, measure }
import ./handbook { Delay, Opcode }

pub const chain_lengths: [Size; 3] = [1, 10, 100]

pub type MeasuredDelay {
  pub readonly delay: Delay,
  pub readonly startup: Size,
  pub readonly chains: List<Experiment>,
}
  // No delay is stated without evidence, or against any of it.
  claim @chains.any(chain => chain.rounds > 0)
  claim every chain in @chains { chain.cycles == @startup + chain.rounds * @delay }

pub fn measure_delay(opcode: Opcode, startup: Size) -> MeasuredDelay {
  // No reading is rounded, averaged or left out.
  claim if succeeds {
    every Stopwatch.time(program) returned cycles {
      cycles == startup + program.size * result.delay
    }
  }

  [short, medium, long] = chain_lengths
  link = [dependent(opcode)]
  chains: List<Experiment> = [measure(link, short), measure(link, medium), measure(link, long)]
  delay = Delay.of((chains[0].cycles - startup) / short) else fail Unexplained {}
  if chains.any(chain => chain.cycles != startup + chain.rounds * delay) { fail Unexplained {} }
  MeasuredDelay { delay, startup, chains }
}
