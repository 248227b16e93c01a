// Works out a model of the sealed machine. All that it's told is how many opcodes there are.
import ./delays { MeasuredDelay, measure_delay }
import ./experiments { Experiment, Stopwatch, Unexplained, measure }
import ./handbook { Startup, Width }
import ./layout { Layout, is_among, is_renaming }
import ./machine { Machine, Timing }
import ./search { Clue, Puzzle }
import ./rivalry { Rivalry, find_rivalries }
import ./survey { Finding, Survey, take_survey }
import ./units { UnitSet }
import ./verdict { Verdict, judge, max_counted }

pub data Model {
  empty_run: Experiment,
  delays: List<MeasuredDelay>,  // one for each opcode
  survey: Survey,
  verdict: Verdict,
  rivalries: List<List<Rivalry>>,  // for each two opcodes
}

pub fn investigate(opcode_count: Size) -> Model uses Stopwatch {
  claim if succeeds { result.explains_every_reading() }

  // Each opcode's delay comes from its own chains.
  claim if succeeds {
    result.delays.size == opcode_count and every opcode, measured in result.delays {
      measured.is_for(opcode, result.empty_run.cycles)
    }
  }

  // A layout is only settled if no other agrees with the counts.
  claim if succeeds and result.verdict is :settled(chosen) {
    every sets: List<UnitSet> {
      if is_layout(sets, opcode_count) and result.survey.agrees_with(sets) {
        is_renaming(chosen.units, sets)
      }
    }
  }

  // A doubt's count leaves none of them out.
  claim if succeeds and result.verdict is :in_doubt(doubt) and doubt.count is some(count) {
    any Puzzle.layouts(_, _) returned counted {
      counted.size == count and every sets: List<UnitSet> {
        if is_layout(sets, opcode_count) and result.survey.agrees_with(sets) {
          is_among(sets, counted)
        }
      }
    }
  }

  // It only gives up counting when it has found more than 1,000.
  claim if succeeds and result.verdict is :in_doubt(doubt) and doubt.count is none {
    any Puzzle.layouts(_, _) returned counted { counted.size > 1000 }
  }

  empty_run = measure([], 0)
  startup = Startup.of(empty_run.cycles) else fail Unexplained {}
  delays = List.filled_by(opcode_count, opcode => measure_delay(opcode, startup))
  survey = take_survey(startup, delays.map(measured => measured.delay))

  puzzle = Puzzle(opcode_count, survey.findings().map(finding => clue_from(finding, survey.width)))
  prove every sets: List<UnitSet> {
    if is_layout(sets, opcode_count) and survey.agrees_with(sets) { puzzle.fits(sets) }
  }

  fitting = puzzle.layouts(max_counted + 1)
  if fitting.is_empty() { fail Unexplained {} }

  rivalries = find_rivalries(puzzle, fitting[0], survey.width)
  model = Model { empty_run, delays, survey, verdict: judge(fitting), rivalries }
  if not model.explains_every_reading() { fail Unexplained {} }
  model
}

// For a stopwatch that has the emulator behind it, whose readings only a bug could leave
// unexplained.
pub fn investigate_emulator(opcode_count: Size) -> Model uses Stopwatch {
  investigate(opcode_count) catch _ { panic("the emulator doesn't follow the handbook") }
}

spec fn is_layout(sets: [UnitSet], opcode_count: Int) -> Bool {
  sets.size == opcode_count and not sets.has(0)
}

fn clue_from(finding: Finding, width: Width) -> Clue {
  count = finding.unit_count(width)
  Clue { group: finding.group, least: count.seen, most: count.most() }
}

pub fn Model.experiments(self) -> List<Experiment> {
  claim result
    == [@empty_run, @survey.nops]
      + @delays.flat_map(measured => measured.chains)
      + (@survey.alone + @survey.together).flat_map(finding => finding.evidence)

  var all: List<Experiment> = [@empty_run, @survey.nops]
  for measured in @delays { all.extend(measured.chains) }
  for finding in @survey.findings() { all.extend(finding.evidence) }
  all
}

// A machine for each layout that the verdict shows.
pub fn Model.replicas(self) -> List<Machine> {
  claim result.size == @verdict.layouts().size
  claim every at, layout in @verdict.layouts() { @describes(result[at], layout) }

  @verdict.layouts().map(layout => @replica(layout))
}

// The machine has this layout, and the width, start-up and delays that the model states.
spec fn Model.describes(self, machine: Machine, layout: Layout) -> Bool {
  machine.width == @survey.width
    and machine.startup == @empty_run.cycles
    and machine.timings.size == @delays.size
    and every opcode, timing in machine.timings {
      timing.delay == @delays[opcode].delay and layout.units.get(opcode) == timing.units
    }
}

fn Model.replica(self, layout: Layout) -> Machine {
  timings = List.filled_by(@delays.size, opcode => {
    Timing { delay: @delays[opcode].delay, units: layout.units[opcode] }
  })

  Machine { width: @survey.width, startup: @empty_run.cycles, timings }
}

// The search works from counts. This goes back to the cycles that they were read from.
fn Model.explains_every_reading(self) -> Bool {
  claim result == every experiment in @experiments() {
    every replica in @replicas() { replica.run(experiment.program()) == experiment.cycles }
  }

  replicas = @replicas()
  @experiments().all(experiment => {
    program = experiment.program()
    replicas.all(replica => replica.run(program) == experiment.cycles)
  })
}
