import ./invention { invent }
import ./machine { Machine }
import ./reference { true_rivalry }
import ./samples { machine_with, model_of, numbered_names, random_machine, unit_sets }

fn first_hint(machine: Machine) -> List<Text> {
  format_hint(model_of(machine), 0, Names(numbered_names(machine))).lines().map(line => "{line}")
}

test "a count that the width hides is given as the least that it could be" {
  opening = "op0 has a delay of 2, and can run on"
  expect first_hint(machine_with(2, [0b1]))[0] == "{opening} 1 unit."
  expect first_hint(machine_with(1, [each(0b1, 0b11)]))[0] == "{opening} 1 or more units."
  expect first_hint(machine_with(3, [0b11]))[0] == "{opening} 2 units."
  expect first_hint(machine_with(3, [each(0b111, 255)]))[0] == "{opening} 3 or more units."
  expect first_hint(machine_with(8, [255]))[0] == "{opening} 8 units."
}

test "a rival that no program could show is only said to be possible" {
  mul = each(u8(0b0110), 0b1100)
  expect first_hint(machine_with(3, [0b11, mul]))[1..] == ["It may compete with: op1"]
  expect first_hint(machine_with(3, [0b11, mul, 0b1]))[1..]
    == ["It competes with: op2", "It may also compete with: op1"]
}

test "what's certain is said, even of an instruction that fills the width" {
  expect first_hint(machine_with(1, [1]))[1..] == ["It competes with nothing."]
  expect first_hint(machine_with(5, [255, 255]))[1..] == ["It competes with: op1"]
}

// The names on the line that begins this way, if there is one.
fn listed(lines: [Str], opening: Str) -> List<Text> {
  lines
    .filter_map(line => line.strip_prefix(opening))
    .flat_map(rest => { rest.words().map(name => "{name}") })
}

// Reads each hint as a user would, and compares it with the machine's insides.
fn expect_true_hints(machine: Machine) {
  (model, names) = (model_of(machine), numbered_names(machine))
  truth = unit_sets(machine)
  for opcode, timing in machine.timings {
    lines = format_hint(model, opcode, Names(names)).lines()
    count = timing.units.count_ones()
    units = if machine.width <= count and machine.width < 8 {
      "{machine.width} or more units"
    } else {
      count.with_noun("unit", "units")
    }

    expect lines[0] == "{names[opcode]} has a delay of {timing.delay}, and can run on {units}."

    certain = listed(lines, "It competes with:")
    possible = listed(lines, "It may compete with:") + listed(lines, "It may also compete with:")
    expect lines.has("It competes with nothing.") == (certain + possible).is_empty()
    for other, name in names {
      shares = other != opcode and (truth[other] & timing.units) != 0

      // A doubt is only allowed if machines that keep the same time really differ.
      in_doubt = true_rivalry(truth, machine.width, opcode, other) == :in_doubt
      expect possible.has(name) == in_doubt and certain.has(name) == (shares and not in_doubt)
    }
  }
}

test "an invented machine's hints are true, and hold back only what no program shows" {
  expect_true_hints(invent(u64(each(1..=100))).machine)
}

test "a described machine's hints are true, and hold back only what no program shows" {
  seed = each(0..160)
  expect_true_hints(random_machine(seed, 1 + seed % 8))
}
