// The text in which a program is written for practice. README.md gives the format.
import ./handbook { Instruction, Opcode, Operation, Register, register_count }
import ./instruction_names { Names, unknown_name_reason }

const max_instructions = 1_000_000

type Count = Int where 1 <= it <= max_instructions
type Position = Int where 0 <= it <= max_instructions

pub type BadProgram =
  | missing_step
  | missing_semicolon(Text)
  | unclosed_bracket
  | unopened_bracket
  | unknown_instruction(Text)
  | bad_operands
  | bad_register(Text)
  | bad_count(Text)
  | too_long

pub fn BadProgram.message(self) -> Text {
  match self {
    :missing_step => "a step is missing"
    :missing_semicolon(token) => "expected `;` before `{token}`"
    :unclosed_bracket => "a `(` is never closed"
    :unopened_bracket => "a `)` has no `(`"
    :unknown_instruction(name) => unknown_name_reason(name)
    :bad_operands => "expected `nop`, `NAME` or `NAME TARGET LEFT RIGHT`, with `;` between steps"
    :bad_register(word) => "expected a register from r0 to r{register_count - 1}, not `{word}`"
    :bad_count(word) => "expected a count of at least 1 before `*`, not `{word}`"
    :too_long => "a program has at most {max_instructions} instructions"
  }
}

// Splits the text into words and marks.
pub fn tokens_of(text: Str) -> List<Str> {
  claim never panics

  var tokens = List<Str>()
  for word in text.words() {
    var rest = word
    while not rest.is_empty() {
      size = max(rest.find_in(marks) else rest.size, 1)
      tokens.push(rest[..size])
      rest = rest[size..]
    }
  }

  tokens
}

const marks = ascii_set(";*()")

fn is_mark(token: Str) -> Bool { token.bytes.any(byte => marks.has(byte)) }

// What a name means without registers. None of these writes r14, so they never wait for each
// other's results.
pub fn bare(opcode: Opcode) -> Instruction {
  :compute(Operation { opcode, target: 15, left: 14, right: 14 })
}

// The program has only bare names and nops.
pub spec fn is_bare(program: [Instruction]) -> Bool {
  every instruction in program {
    if instruction is :compute(operation) {
      operation.target == 15 and operation.left == 14 and operation.right == 14
    }
  }
}

pub fn format(program: [Instruction], names: Names) -> Text {
  proved require is_bare(program)

  steps = program.map(instruction => match instruction {
    :nop => "nop"
    :compute(operation) => names.name_of(operation.opcode)
  })

  steps.join("; ")
}

// A step that has begun and not yet ended. A repeat knows where in the program it began.
type OpenStep = bracket | repeat(count: Count, start: Position)

// It keeps its own stack, so that steps can nest to any depth.
pub fn parse(tokens: [Str], names: Names) -> List<Instruction> {
  claim never panics
  claim if succeeds { result.size <= 1_000_000 }

  var program = List<Instruction>(), open = List<OpenStep>(), rest = tokens
  if tokens.is_empty() { return program }
  loop {
    invariant program.size <= max_instructions

    match rest {
      ["(", ..] => {
        open.push(:bracket)
        rest = rest[1..]
      }
      [word, "*", ..] => {
        open.push(:repeat(read_count(word), program.size))
        rest = rest[2..]
      }
      else => {
        size = rest.find_where(is_mark) else rest.size
        if program.size == max_instructions { fail BadProgram.too_long }
        program.push(read_instruction(rest[..size], names))
        rest = rest[size..]
        end_repeats(edit program, edit open)

        while rest is [")", ..] {
          if open.pop() is none { fail BadProgram.unopened_bracket }
          rest = rest[1..]
          end_repeats(edit program, edit open)
        }

        next = rest.first() else break
        if next != ";" { fail BadProgram.missing_semicolon(next) }
        rest = rest[1..]
      }
    }
  }

  if not open.is_empty() { fail BadProgram.unclosed_bracket }
  program
}

// A step has just ended, and so has each repeat that it belongs to.
fn end_repeats(edit program: List<Instruction>, edit open: List<OpenStep>) {
  proved require program.size <= max_instructions
  claim program.size <= max_instructions

  while open.last() is some(:repeat(count, start)) {
    size = program.size - start
    if start + count * size > max_instructions { fail BadProgram.too_long }
    for at in start..start + (count - 1) * size { program.push(program[at]) }
    open.pop()
  }
}

fn read_count(word: Str) -> Count {
  if not word.bytes.all(byte => byte.is_digit()) { fail BadProgram.bad_count(word) }
  count = word.bytes.parse_digits_max(10, max_instructions) else fail BadProgram.too_long
  if count == 0 { fail BadProgram.bad_count(word) }
  count
}

fn read_instruction(words: [Str], names: Names) -> Instruction {
  name = words.first() else fail BadProgram.missing_step
  if name == "nop" {
    if words.size > 1 { fail BadProgram.bad_operands }
    return :nop
  }

  opcode = names.opcode_of(name) else fail BadProgram.unknown_instruction(name)
  if words.size == 1 { return bare(opcode) }
  [_, target, left, right] = words else fail BadProgram.bad_operands
  :compute(Operation {
    opcode,
    target: read_register(target),
    left: read_register(left),
    right: read_register(right),
  })
}

const register_names: List<Text> = List.filled_by(register_count, number => "r{number}")

fn read_register(word: Str) -> Register {
  u8(register_names.find(word) else fail BadProgram.bad_register(word))
}
