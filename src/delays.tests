import ./handbook { Startup, Width }
import ./machine { Machine, Timing }

test "the true delay is found" (width: Width, startup: Startup, timing: Timing) {
  with Stopwatch = Machine { width, startup, timings: [timing] } {
    expect measure_delay(0, startup).delay == timing.delay
  }
}

const slow = Machine { width: 2, startup: 5, timings: [Timing { delay: 3, units: 1 }] }

test "no delay is stated if any chain is off by one cycle" with Stopwatch = slow {
  var readings = [8, 35, 305]
  readings[each(0..3)] += each(-1, 1)
  for reading in readings { Stopwatch.time.answer_next(reading) }
  expect measure_delay(0, 5) fails Unexplained {}
}

test "no delay is stated if the chains take no time" with Stopwatch = slow {
  for _ in chain_lengths { Stopwatch.time.answer_next(5) }
  expect measure_delay(0, each(5, 6)) fails Unexplained {}
}
