import random

const names: List<Text> = ["add", "mul", "7", "r1", "time", "f.div-2", "NOP"]

fn read(text: Str) -> List<Instruction> { parse(tokens_of(text), Names(names)) }

fn step(opcode: Opcode, target: Register, left: Register, right: Register) -> Instruction {
  :compute(Operation { opcode, target, left, right })
}

test "programs read by hand" {
  (add, mul, nop) = (step(0, 15, 14, 14), step(1, 15, 14, 14), Instruction.nop)
  expect read("") == []
  expect read("add; nop; mul r0 r9 r15") == [add, nop, step(1, 0, 9, 15)]
  expect read("2 * add; mul") == [add, add, mul]
  expect read("2*(nop;2*(add;mul));add") == [nop, add, mul, add, mul, nop, add, mul, add, mul, add]
  expect read("2 * 3 * add") == read("06 * ((add))")
  expect read("2 * 7; r1 r1 r2 r3") == [step(2, 15, 14, 14), step(2, 15, 14, 14), step(3, 1, 2, 3)]
}

fn gap(edit rng: random.Rng) -> Text { ["", "", " ", " \t "][rng.below(4)] }

// Returns the text of a step, and what it stands for.
fn random_step(edit rng: random.Rng, depth: Int) -> (Text, List<Instruction>) {
  opcode = rng.below(names.size)
  match rng.below(if depth == 0 { 3 } else { 8 }) {
    0 => ("nop", [:nop])
    1 => (names[opcode], [step(opcode, 15, 14, 14)])
    2 => {
      (target, left, right) = (u8(rng.below(16)), u8(rng.below(16)), u8(rng.below(16)))
      ("{names[opcode]} r{target}  r{left}\tr{right}", [step(opcode, target, left, right)])
    }
    3 | 4 => {
      count = rng.between(1, 4)
      (text, program) = random_step(edit rng, depth - 1)
      ("{count}{gap(edit rng)}*{gap(edit rng)}{text}", program.repeat(count))
    }
    else => {
      (text, program) = random_steps(edit rng, depth - 1)
      ("({text})", program)
    }
  }
}

fn random_steps(edit rng: random.Rng, depth: Int) -> (Text, List<Instruction>) {
  var texts = List<Text>(), program = List<Instruction>()
  for _ in 0..rng.between(1, 3) {
    (text, instructions) = random_step(edit rng, depth)
    texts.push("{gap(edit rng)}{text}{gap(edit rng)}")
    program.extend(instructions)
  }

  (texts.join(";"), program)
}

test "any program is read as written" (seed: u32) {
  var rng = random.new(seed)
  (text, program) = random_steps(edit rng, 5)
  expect read(text) == program
}

// Follows README.md's table of steps, by trying every way to split the tokens.
fn is_steps(tokens: [Str]) -> Bool {
  is_step(tokens) or any at, token in tokens {
    token == ";" and is_step(tokens[..at]) and is_steps(tokens[at + 1..])
  }
}

fn is_step(tokens: [Str]) -> Bool {
  match tokens {
    ["nop"] | ["7"] | ["r1"] | ["7", "r1", "r1", "r1"] | ["r1", "r1", "r1", "r1"] => true
    ["7", "*", ..] => is_step(tokens[2..])
    ["(", ..] => tokens.last() == ")" and is_steps(tokens[1..tokens.size - 1])
    else => false
  }
}

test "a short text is accepted just if the grammar has it" {
  choices = ["nop", "7", "r1", ";", "*", "(", ")"]
  size = each(1..=6)
  for number in 0..choices.size.pow(size) {
    tokens = List.filled_by(size, at => choices[number / choices.size.pow(at) % choices.size])
    expect (refusal_of(tokens.join(" ")) is none) == is_steps(tokens)
  }
}

fn refusal_of(text: Str) -> BadProgram? {
  _ = read(text) catch problem { return problem }
  none
}

test "a bad program is refused with the reason" {
  expect refusal_of(each(";", "add;", "add;; mul", "()", "(add;)", "2 *", "* add")) == :missing_step
  expect refusal_of("(add) mul") == :missing_semicolon("mul")
  expect refusal_of("add (mul)") == :missing_semicolon("(")
  expect refusal_of("2 * (add") == :unclosed_bracket
  expect refusal_of("2 * add)") == :unopened_bracket
  expect refusal_of("Add") == :unknown_instruction("Add")
  expect refusal_of(each("add mul", "add r1 r2", "add r1 r2 r3 r4", "nop r1 r2 r3"))
    == :bad_operands
}

test "a bad register or count is named" {
  register = each("r16", "r01", "r+1", "r-0", "R1", "r", "1", "r1,", "r256", "ré")
  expect refusal_of("add r0 r0 {register}") == :bad_register(register)
  count = each("0", "000", "-1", "+1", "1.5", "1,000", "add")
  expect refusal_of("{count} * add") == :bad_count(count)
}

test "a program has at most a million instructions, counting nops and repeats" {
  expect read("1000 * (999 * add; nop)").size == 1_000_000
  expect read("nop; 999998 * add; nop").size == 1_000_000
  expect read("1000000 * nop").size == 1_000_000
  for text in [
    "1000001 * nop",
    "1000000 * add; nop",
    "nop; 1000 * 1000 * add",
    "1000000 * 1000000 * 1000000 * 1000000 * add",
    "18446744073709551617 * add",
  ] {
    expect refusal_of(text) == :too_long
  }
}

test "steps nest to any depth" {
  expect read("{"1 * (".repeat(200_000)}200000 * add{")".repeat(200_000)}").size == 200_000
}
