// What all processors of the family have in common. None of it is secret.
//
// A processor starts instructions in program order, at most `width` of them in a cycle. Each one
// waits for the results that it reads, and takes one of the units that can run it for one cycle.
// Its own result is ready `delay` cycles later. A program's time is the start-up cost plus the
// cycles until every result is ready.

pub const max_units = 8
pub const max_width = 8
pub const max_cycles = 1_000_000_000
pub const register_count = 16

pub type Width = Int where 1 <= it <= max_width
pub type Delay = Int where 1 <= it <= max_cycles
pub type Startup = Int where 0 <= it <= max_cycles
pub type Register = u8 where it < register_count

// A position in the machine's list of instructions.
pub type Opcode = Size

pub data Operation { opcode: Opcode, target: Register, left: Register, right: Register }

// A nop counts toward the width and lasts one cycle, but needs no unit.
pub type Instruction = nop | compute(Operation)

// The program has only this opcode, and each instruction reads the result of the one before.
pub spec fn is_chain(program: [Instruction], opcode: Int) -> Bool {
  every at, instruction in program {
    instruction is :compute(link)
      and link.opcode == opcode
      and (at == 0 or (program[at - 1] is :compute(before) and link.left == before.target))
  }
}
