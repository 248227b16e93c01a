import ./samples { machine_with, model_of, random_machine }

test "a deduced model predicts every fresh program exactly, even when it's in doubt" {
  seed = each(0..12)
  machine = random_machine(seed, 10)
  with Stopwatch = machine {
    expect run_trials(model_of(machine).replicas(), u64(seed)).all(trial => trial.error() == 0)
  }
}

const truth = machine_with(4, [0b0011, 0b0110, 0b0101])

test "one wrong candidate spoils the score, however slight its mistake" with Stopwatch = truth {
  var wrong = copy truth
  match each(0..3) {
    0 => wrong.timings[0].delay += 1
    1 => wrong.timings[2].units = 0b1010  // Every pair still shares one unit.
    else => wrong.width = 5
  }

  trials = run_trials([truth, wrong], 1)
  expect trials.size == 1000 and trials.count(trial => trial.error() > 0) >= 20
}
