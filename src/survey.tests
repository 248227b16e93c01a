import ./experiments { Stopwatch }
import ./handbook { Startup }
import ./machine { Machine, Timing }
import ./units { UnitSet }

fn survey_of(machine: Machine) -> Survey {
  with Stopwatch = machine {
    take_survey(machine.startup, machine.timings.map(timing => timing.delay))
  }
}

fn groups_counted(width: Width, sets: [UnitSet]) -> List<List<Opcode>> {
  timings = sets.map(units => Timing { delay: 1, units })
  survey_of(Machine { width, startup: 0, timings }).findings().map(finding => finding.group)
}

type FewTimings = List<Timing> where it.size <= 8

test "every count is the true one, up to the width" (
  width: Width,
  startup: Startup,
  timings: FewTimings,
) {
  survey = survey_of(Machine { width, startup, timings })
  expect survey.width == width
  for finding in survey.findings() {
    var units: UnitSet = 0
    for opcode in finding.group { units |= timings[opcode].units }
    count = min(units.count_ones(), width)
    expect finding.largest_mix.size == count and finding.unit_count(width).seen == count
  }
}

test "three instructions that cross are timed together" {
  expect groups_counted(5, [0b011, 0b110, 0b101]).has([0, 1, 2])
}

test "mixes that could show nothing aren't run" {
  expect groups_counted(2, [0b11, 0b01]) == [[0], [1]]
  expect groups_counted(4, [0b01, 0b01, 0b11]) == [[0], [1], [2], [0, 1], [0, 2]]
}
