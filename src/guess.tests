import random
import ./description
import ./handbook { Operation, max_units, max_width }
import ./machine { Timing }
import ./samples { every_layout, machine_with, random_machine }

fn difference(guessed: Machine, sealed: Machine) -> Difference? {
  by_name = List.filled_by(guessed.timings.size, at => Opcode(at))
  found = with Stopwatch = sealed { Guess { machine: guessed, by_name }.find_difference() }
  if found is some(Difference { program, .. }) {
    expect found?.guessed == guessed.run(program) and found?.measured == sealed.run(program)
    expect guessed.run(program) != sealed.run(program)
  }

  found
}

fn size_found(guessed: Machine, sealed: Machine) -> Int? {
  difference(guessed, sealed).map(found => found.program.size)
}

test "a guess's instructions are matched by name" {
  guess = Guess(description.parse("mul 4 b\nwidth 2\nstartup 3\nadd 1 a b"), Names(["add", "mul"]))
  timings = [Timing { delay: 1, units: 0b11 }, Timing { delay: 4, units: 0b01 }]
  expect guess.machine == Machine { width: 2, startup: 3, timings }
}

test "a guess has just the machine's instructions" {
  described = description.parse("width 2\nadd 1 a\nmul 4 b")
  expect Guess(described, Names(["add", "mul", "div"])) fails Mismatch {
    missing: "div",
    unknown: none,
  }

  expect Guess(described, Names(["add"])) fails Mismatch { missing: none, unknown: "mul" }
  expect Guess(described, Names(["add", "Mul"])) fails Mismatch { missing: "Mul", unknown: "mul" }
}

test "the longest program that's ever needed has eight instructions" {
  expect size_found(machine_with(8, [127]), machine_with(8, [255])) == 8
  expect size_found(machine_with(8, [1]), machine_with(7, [1])) == 8
  expect size_found(machine_with(7, [127]), machine_with(7, [255])) is none
}

test "three instructions can differ though every two of them agree" {
  (ring, star) = (machine_with(4, [0b011, 0b110, 0b101]), machine_with(4, [0b0011, 0b0101, 0b1001]))
  expect size_found(ring, star) == 4 and size_found(star, ring) == 4
}

// The same machine with a slip or two, which may not show.
fn altered(edit rng: random.Rng, take machine: Machine) -> Machine {
  for _ in 0..rng.between(1, 2) {
    edit timing = machine.timings[rng.below(machine.timings.size)]
    units = timing.units ^ (u8(1) << rng.below(max_units))
    moved = units ^ (u8(1) << rng.below(max_units))
    match rng.below(30) {
      0 => machine.startup += 1
      1 => timing.delay += 1
      2..=5 => machine.width = rng.between(1, max_width)
      6..=10 => if units != 0 { timing.units = units }
      else => if moved.count_ones() == timing.units.count_ones() { timing.units = moved }
    }
  }

  machine
}

// Tries every program of up to `most` of these instructions, and returns the size of the shortest
// whose times differ.
fn shortest_of_all(one: Machine, other: Machine, choices: [Instruction], most: Int) -> Int? {
  for size in 0..=most {
    var program = List.filled(size, Instruction.nop)
    for number in 0..choices.size.pow(size) {
      for at in 0..size {
        program[at] = choices[number / choices.size.pow(at) % choices.size]
      }

      if one.run(program) != other.run(program) { return size }
    }
  }

  none
}

test "no program is shorter, even if its instructions wait for each other" {
  set_time_limit(120s)
  var rng = random.new(each(0..150))
  timings =
    List.filled_by(3, _ => Timing { delay: rng.between(1, 3), units: u8(rng.between(1, 15)) })
  sealed = Machine { width: rng.between(1, 4), startup: 0, timings }
  guessed = altered(edit rng, sealed)

  // Each writes r1 or r2, and reads r1 or else only what nothing writes.
  var choices: List<Instruction> = [:nop]
  for opcode in 0..3 {
    for (target, left) in [(u8(1), u8(0)), (1, 1), (2, 0), (2, 1)] {
      choices.push(:compute(Operation { opcode, target, left, right: 0 }))
    }
  }

  expect size_found(guessed, sealed) == shortest_of_all(guessed, sealed, choices, 5)
}

// Works from both machines' insides. If a group of opcodes can start n at once on one, and more on
// the other, it takes n + 1 instructions to show that.
fn shortest_by_counting(one: Machine, other: Machine) -> Int? {
  if one.startup != other.startup { return 0 }
  if one.timings.map(timing => timing.delay) != other.timings.map(timing => timing.delay) {
    return 1
  }

  var groups: List<(UnitSet, UnitSet)> = [(0, 0)]
  for opcode, timing in one.timings {
    groups += groups.map(((ones, others)) => {
      (ones | timing.units, others | other.timings[opcode].units)
    })
  }

  rates = groups.map(((ones, others)) => {
    (min(ones.count_ones(), one.width), min(others.count_ones(), other.width))
  })

  (rates + [(one.width, other.width)])
    .filter(((ones, others)) => ones != others)
    .map(((ones, others)) => min(ones, others) + 1)
    .min()
}

test "every two layouts of two instructions are told apart as soon as counting allows" {
  set_time_limit(120s)
  width = each(1..=max_width)
  machines = every_layout(2).map(sets => machine_with(width, sets))
  for guessed in machines {
    for sealed in machines {
      expect size_found(guessed, sealed) == shortest_by_counting(guessed, sealed)
    }
  }
}

test "a guess that's nearly right is told apart as soon as counting allows" {
  set_time_limit(120s)
  var sizes = Set<Int?>()
  for seed in 0..6000 {
    var rng = random.stream(u64(seed), 1)
    one = random_machine(seed, 1 + seed % 10)
    other = altered(edit rng, one)
    expected = shortest_by_counting(one, other)
    expect size_found(one, other) == expected and size_found(other, one) == expected
    sizes.add(expected)
  }

  expect sizes.size == 10  // The cases include every size from 0 to 8, and none.
}
