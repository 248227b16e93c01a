import ./investigator { investigate }
import ./samples { machine_with, model_of, random_machine }

test "a deduced model predicts every fresh program exactly, even when it's in doubt" {
  seed = each(0..12)
  machine = random_machine(seed, 10)
  with Stopwatch = machine {
    expect run_trials(model_of(machine).replicas(), u64(seed)).all(trial => trial.error() == 0)
  }
}

const truth = machine_with(4, [0b0011, 0b0110, 0b0101])

test "one wrong candidate spoils the score, however slight its mistake" with Stopwatch = truth {
  var wrong = copy truth
  match each(0..3) {
    0 => wrong.timings[0].delay += 1
    1 => wrong.timings[2].units = 0b1010  // Every pair still shares one unit.
    else => wrong.width = 5
  }

  trials = run_trials([truth, wrong], 1)
  expect trials.size == 1000 and trials.count(trial => trial.error() > 0) >= 20
}

test "a wrong model is scored against the stopwatch, and not itself" with Stopwatch = truth {
  trials = run_trials([Machine { ..truth, startup: truth.startup + 3 }], 1)
  expect trials.map(trial => trial.measured) == Stopwatch.time.calls.filter_map(call => call.result)
  expect trials.all(trial => trial.error() == 3)
}

fn programs_timed() -> List<List<Instruction>> {
  Stopwatch.time.calls.map(call => call.args.program)
}

test "the fresh programs are all different, and none was an experiment" with Stopwatch = truth {
  model = investigate(truth.timings.size)
  experiments = Set.of(programs_timed())
  _ = run_trials(model.replicas(), 1)
  expect Set.of(programs_timed()).size == experiments.size + 1000
}

test "the seed chooses the programs, and the candidates have no say" with Stopwatch = truth {
  _ = run_trials([truth], 1)
  _ = run_trials([random_machine(1, 3), random_machine(2, 3)], 1)
  _ = run_trials([truth], 2)
  programs = programs_timed()
  expect programs[1000..2000] == programs[..1000] and programs[2000..] != programs[..1000]
}

test "every instruction of a larger machine is tried" with Stopwatch = random_machine(1, 40) {
  _ = run_trials([random_machine(1, 40)], 1)
  var tried = Set<Opcode>()
  for program in programs_timed() {
    for instruction in program {
      if instruction is :compute(operation) { tried.add(operation.opcode) }
    }
  }

  expect tried.size == 40
}
