import random
import ./handbook { Opcode, Operation, Register, max_units }
import ./units { has_unit }

fn step(opcode: Opcode, target: Register, source: Register) -> Instruction {
  :compute(Operation { opcode, target, left: source, right: source })
}

test "programs timed by hand" {
  (add, mul) = (0, 1)
  machine = Machine {
    width: 3,
    startup: 10,
    timings: [Timing { delay: 1, units: 0b11 }, Timing { delay: 4, units: 0b01 }],
  }

  expect machine.run([]) == 10
  expect machine.run([:nop, :nop, :nop, :nop]) == 12
  expect machine.run([step(mul, 0, 0), step(mul, 0, 0)]) == 18
  expect machine.run([step(mul, 1, 0), step(mul, 1, 0)]) == 15

  // The add comes first, and still leaves the mul its only unit.
  expect machine.run([step(add, 1, 0), step(mul, 2, 0)]) == 14
  expect machine.run([step(add, 1, 0), step(add, 1, 0), step(mul, 2, 0)]) == 15

  // A read waits for the latest write to its register, and not for a slower, earlier one.
  expect machine.run([step(mul, 1, 0), step(add, 1, 0), step(mul, 2, 1)]) == 15
}

// Tries every way to give each instruction a unit of its own.
fn can_assign(wanted: [UnitSet], taken: [Int]) -> Bool {
  first = wanted.first() else return true
  for unit in 0..max_units {
    is_free = has_unit(first, unit) and not taken.has(unit)
    if is_free and can_assign(wanted[1..], taken + [unit]) { return true }
  }

  false
}

// Follows the handbook one cycle at a time.
fn run_plainly(machine: Machine, program: [Instruction]) -> Int {
  var done_at = List<Int>(), cycle = 0
  while done_at.size < program.size {
    var wanted = List<UnitSet>()
    for _ in 0..machine.width {
      next = program.get(done_at.size) else break
      :compute(operation) = next else {
        done_at.push(cycle + 1)
        continue
      }

      earlier = program[..done_at.size]
      writers = [operation.left, operation.right].filter_map(
        source => earlier.find_last_where(
          other => other is :compute(writer) and writer.target == source
        )
      )
      wanted.push(machine.timings[operation.opcode].units)
      if writers.any(at => done_at[at] > cycle) or not can_assign(wanted, []) { break }
      done_at.push(cycle + machine.timings[operation.opcode].delay)
    }

    cycle += 1
  }

  machine.startup + (done_at.max() else 0)
}

test "the emulator agrees with a plain one" (seed: u32, width: Width, startup: Startup) {
  var rng = random.new(seed)
  timings = List.filled_by(4, _ => {
    sparse = u8(rng.below(256) & rng.below(256) & rng.below(256))
    Timing { delay: rng.between(1, 5), units: sparse | (u8(1) << rng.below(max_units)) }
  })

  // Register 0 is never written, so most instructions wait only for a unit.
  program = List.filled_by(60, _ => {
    if rng.chance(0.1) { return Instruction.nop }
    Instruction.compute(Operation {
      opcode: rng.below(4),
      target: u8(rng.between(1, 15)),
      left: if rng.chance(0.2) { u8(rng.below(16)) } else { 0 },
      right: if rng.chance(0.2) { u8(rng.below(16)) } else { 0 },
    })
  })

  machine = Machine { width, startup, timings }
  for size in 0..=program.size {
    expect machine.run(program[..size]) == run_plainly(machine, program[..size])
  }
}
