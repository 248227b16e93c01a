import random
import ./handbook { max_units }
import ./invention { invent }
import ./reference { look_alikes, true_rivalry, unit_kinds }
import ./samples { every_layout, machine_with, model_of, random_machine, unit_sets }
import ./units { UnitSet }
import ./verdict { Doubt }

test "a machine that's wider than its units is worked out completely" (seed: u32) {
  machine = random_machine(seed, 12)
  sets = machine.timings.map(timing => if timing.units == 128 { u8(1) } else { timing.units & 127 })
  expect model_of(machine_with(8, sets)).verdict == :settled(Layout(sets))
}

test "a width of three can't tell three units from four" {
  (chained, apart) = (Layout([0b011, 0b110]), Layout([0b0011, 0b1100]))
  truth = each(chained, apart)
  expect model_of(machine_with(3, truth.units)).verdict
    == :in_doubt(Doubt { examples: [chained, apart], count: 2 })
  expect model_of(machine_with(4, truth.units)).verdict == :settled(truth)
}

test "a width of one hides the whole layout" {
  verdict = model_of(machine_with(1, [1, 1, 1])).verdict
  expect verdict is :in_doubt(Doubt { count: none, .. })
}

// Whether every group of opcodes has the same number of units in both, up to the width.
fn look_alike(one: [UnitSet], other: [UnitSet], width: Width) -> Bool {
  for group in 1..1 << one.size {
    var in_one: UnitSet = 0, in_other: UnitSet = 0
    for opcode in 0..one.size {
      if ((group >> opcode) & 1) == 0 { continue }
      in_one |= one[opcode]
      in_other |= other[opcode]
    }

    if min(in_one.count_ones(), width) != min(in_other.count_ones(), width) { return false }
  }

  true
}

// `fitting` has all the layouts that fit, or at least 1,001 of them.
fn expect_verdict(model: Model, fitting: [List<UnitSet>]) {
  match model.verdict {
    :settled(layout) => expect fitting.map(sets => Layout(sets)) == [layout]
    :in_doubt(Doubt { count: some(count), .. }) => expect count == fitting.size and count >= 2
    :in_doubt(Doubt { count: none, .. }) => expect fitting.size > 1000
  }
}

// `fitting` has all the layouts that fit.
fn expect_conclusions(model: Model, fitting: [List<UnitSet>]) {
  expect_verdict(model, fitting)
  for one, row in model.rivalries {
    for other, rivalry in row {
      sharing = fitting.count(sets => (sets[one] & sets[other]) != 0)
      expect (rivalry == :compete) == (sharing == fitting.size)
      expect (rivalry == :apart) == (sharing == 0)
    }
  }
}

test "the verdict is what running the experiments on every possible machine gives" {
  set_time_limit(120s)
  model = model_of(random_machine(each(0..24), 3))
  readings = model.experiments().map(experiment => (experiment.program(), experiment.cycles))
  fitting = every_layout(3).filter(sets => {
    replica = model.replica(Layout(sets))
    readings.last_where(((program, cycles)) => replica.run(program) != cycles) is none
  })

  expect_conclusions(model, fitting)
}

test "the layouts left in doubt are just those that no mix could tell apart" {
  set_time_limit(120s)
  layouts = every_layout(4)
  for seed in 0..60 {
    machine = random_machine(seed, 4)
    truth = unit_sets(machine)
    fitting = layouts.filter(sets => look_alike(sets, truth, machine.width))
    expect_conclusions(model_of(machine), fitting)
    expect look_alikes(truth, machine.width, 1001).size == min(fitting.size, 1001)
  }
}

fn expect_agrees_with_reference(machine: Machine) {
  model = model_of(machine)
  truth = unit_sets(machine)
  fitting = look_alikes(truth, machine.width, 1001)
  expect_verdict(model, fitting)

  shown = model.verdict.layouts().map(layout => layout.units)
  expect shown.size == min(fitting.size, 3)
  expect Set.of(shown.map(sets => unit_kinds(sets))).size == shown.size
  expect shown.all(sets => look_alike(sets, truth, machine.width))

  for one in 0..truth.size {
    for other in 0..=one {
      rivalry = true_rivalry(truth, machine.width, one, other)
      expect model.rivalries[one][other] == rivalry and model.rivalries[other][one] == rivalry
    }
  }
}

test "an invented machine's verdict and table agree with the reference" {
  expect_agrees_with_reference(invent(u64(each(1..=200))).machine)
}

test "a described machine's verdict and table agree with the reference" {
  seed = each(0..120)
  expect_agrees_with_reference(random_machine(seed, 5 + seed % 6))
}

test "the verdict and table agree with the reference if most sets are one unit short of the width" {
  set_time_limit(120s)
  seed = each(0..120)
  width = 2 + seed % 7
  var rng = random.new(seed)

  // With only a few units to draw from, sets often repeat, or lie inside each other.
  all_units = List.filled_by(min(width + rng.below(3), max_units), unit => u8(1) << unit)
  sets = List.filled_by(8, opcode => {
    count = if opcode < 3 { max(width - rng.between(2, 3), 1) } else { width - 1 }
    u8(rng.sample(all_units, count).sum())
  })

  expect_agrees_with_reference(machine_with(width, sets))
}

test "no mix could tell a layout that's shown from the true one" (seed: u32) {
  machine = random_machine(seed, 9)
  for layout in model_of(machine).verdict.layouts() {
    expect look_alike(layout.units, unit_sets(machine), machine.width)
  }
}

test "a machine with 1,001 layouts has too many to count" {
  truth = [u8(54), 75, 32, 3, 197, 30]
  expect look_alikes(truth, 5, 2000).size == 1001
  expect model_of(machine_with(5, truth)).verdict is :in_doubt(Doubt { count: none, .. })
}

test "nothing that's stated about a large machine is false of it" (seed: u32) {
  machine = random_machine(seed, 30)
  truth = unit_sets(machine)
  model = model_of(machine)
  if model.verdict is :settled(layout) { expect unit_kinds(layout.units) == unit_kinds(truth) }
  for one, row in model.rivalries {
    for other, rivalry in row {
      expect rivalry != if (truth[one] & truth[other]) == 0 { :compete } else { :apart }
    }
  }
}

test "the model keeps every reading that was taken"
    with Stopwatch = random_machine(each(0..20), 8) {
  kept = investigate(8).experiments().map(one => (one.program(), some(one.cycles)))
  taken = Stopwatch.time.calls.map(call => (call.args.program, call.result))
  expect kept.size == taken.size and Set.of(kept) == Set.of(taken)
}

const rivals = machine_with(4, [1, 1])

test "a reading that no machine could give is never explained away" with Stopwatch = rivals {
  _ = investigate(2)
  var readings = Stopwatch.time.calls.filter_map(call => call.result)
  readings[each(0..readings.size)] += 1
  for reading in readings { Stopwatch.time.answer_next(reading) }
  expect investigate(2) fails Unexplained {}
}
